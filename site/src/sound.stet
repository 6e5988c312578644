// A short synthesized sound for each thing that happens.
import browser
import storage
import ./rules/journey { Event }

// A tone that slides from one frequency to another. Times are in seconds.
data Note { from: F64, to: F64, length: F64, delay: F64 = 0.0 }

live setting = storage.slot("basilisk-muted", false, shows_notice: false)
pub live is_muted = @setting.value
pub live has_failed_to_save = @setting.has_failed

// A browser allows sound only after a click or a key press, so this is made for the first note.
var audio: AudioContext? = none

pub fn toggle() { @setting.set(not @is_muted) }

pub fn play(event: Event) {
  if @is_muted { return }
  if @audio is none and window.supports("AudioContext") { @audio = AudioContext() }
  context = @audio else return
  for note in notes_for(event) { sound_note(context, note) }
}

fn notes_for(event: Event) -> List<Note> {
  match event {
    :sprang => slide(220, 520, 0.16)
    :petrified(:basilisk) => tune([392.0, 370.0, 349.0, 262.0], 0.18)
    :petrified(:thing(_)) => slide(1900, 1500, 0.07) + slide(190, 70, 0.22)
    :woke(_) => tune([880.0, 1175.0], 0.05)
    :picked_flower => tune([784.0, 988.0, 1175.0, 1568.0], 0.06)
    :tumbled(:soaked, _) => slide(620, 90, 0.35) + slide(140, 420, 0.3)
    :tumbled(:prickled, _) => slide(500, 1400, 0.2)
    :crossed(_) => []
    :left_garden => tune([392.0, 523.0, 659.0, 784.0, 1047.0], 0.09)
  }
}

fn slide(from: F64, to: F64, length: F64) -> List<Note> { [Note { from, to, length }] }

fn tune(pitches: [F64], beat: F64) -> List<Note> {
  List.filled_by(pitches.size, i => {
    Note { from: pitches[i], to: pitches[i], length: beat * 3.5, delay: beat * F64(i) }
  })
}

fn sound_note(context: AudioContext, note: Note) {
  start = context.current_time + note.delay
  end = start + note.length
  (tone, volume) = (OscillatorNode(context, type: :triangle), GainNode(context))
  tone.frequency.set_value_at_time(note.from, start)
  tone.frequency.exponential_ramp_to_value_at_time(note.to, end)
  volume.gain.set_value_at_time(0.14, start)
  volume.gain.exponential_ramp_to_value_at_time(0.001, end)
  tone.connect(volume)
  volume.connect(context.destination)
  tone.start(start)
  tone.stop(end)
}
