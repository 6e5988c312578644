// The game that's being played, and how it keeps time with the screen.
import ./art/effects { Effects }
import ./controls
import ./rules/basilisk { Wish }
import ./rules/journey { Event, Journey }
import ./rules/progress { Progress }
import ./rules/stones { ticks_a_second }
import ./rules/world { World }
import ./saves
import ./sound

// He's stone for as long as anything else is, but nobody wants to watch that for six seconds.
const statue_speedup = 3.0

pub type Phase = title | playing | paused | arrived(Progress)

pub var phase = Phase.title
pub var walk = Journey(Progress {})
pub var flourishes = Effects()

// The part of a tick that the last frame left over.
var ticks_owed = 0.0

pub fn start(from: Progress = Progress {}) {
  @walk = Journey(from)
  resume()
}

pub fn show_picture(of: Progress) { @phase = :arrived(of) }

pub fn pause() {
  if @phase == :playing { @phase = :paused }
}

// A key that was let go in the meantime may never have been reported.
pub fn resume() {
  controls.release_all()
  @phase = :playing
}

pub fn restart_garden() {
  @walk.restart_garden()
  resume()
}

pub fn take_detour() {
  resume()
  @walk.take_detour()
  react_to(:left_garden)
}

task pause_when_left {
  loop {
    await Window.wait_for(["blur", "visibilitychange"])
    pause()
  }
}

// `now` is the frame's time, on the clock that stamps the player's presses.
pub fn advance(seconds: F64, now: F64) {
  @flourishes.advance(seconds, @walk.world)
  speed = if @walk.world.stones.has(:basilisk) { statue_speedup } else { 1.0 }
  @ticks_owed += seconds * speed * F64(ticks_a_second)
  while @ticks_owed >= 1.0 {
    @ticks_owed -= 1.0
    match @phase {
      :title => idle()
      :playing => {
        events = controls.play_tick(edit @walk, now)
        for event in events { react_to(event) }
      }
      :paused | :arrived(_) => {}
    }
  }
}

// The first garden goes on behind the title card.
pub fn idle() {
  claim before World.step(_, wish) { not wish.lowers_shades }

  @walk.world.step(Wish { aim: controls.pointer })
}

fn react_to(event: Event) {
  @flourishes.show(event, @walk)
  sound.play(event)
  if event is :crossed(crossing) { _ = saves.enter(crossing) }
  if event != :left_garden { return }
  if @walk.has_arrived {
    saves.finish(@walk.progress)
    show_picture(@walk.progress)
  } else {
    saves.keep(@walk.progress)
  }
}
