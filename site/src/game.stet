// The game that's being played, and how it keeps time with the screen.
import widgets/toasts
import ./art/effects { Effects }
import ./controls
import ./news
import ./rules/journey { Crossing, Event }
import ./rules/outings { Outings }
import ./rules/progress { GardenNumber, Progress }
import ./rules/records { Feat }
import ./rules/stones { ticks_a_second }
import ./rules/world { World }
import ./saves
import ./sound

// He's stone for six seconds or more, like anything else, but nobody wants to watch that.
const statue_speedup = 3.0

pub type Phase =
  | title
  | playing
  | paused
  | arrived(Progress)
  | map
  // A visit has ended at its gate.
  | visited(crossing: Crossing, beaten: List<Feat>)

pub var phase = Phase.title

// The screen that the map leads back to, however many visits come between.
pub var before_map = Phase.title

pub var outings = Outings(Progress {})
pub live journey = @outings.current()
pub var flourishes = Effects()

// The part of a tick that the last frame left over.
var ticks_owed = 0.0

pub fn start(from: Progress = Progress {}) {
  @outings = Outings(from)
  resume()
}

pub fn show_picture(of: Progress) { @phase = :arrived(of) }

pub fn open_map() {
  if not @outings.is_visiting() { @before_map = @phase }
  @phase = :map
}

pub fn leave_map() {
  @outings.end_visit()
  @flourishes = Effects.at_rest(@journey.world)
  @phase = @before_map
}

pub fn visit(garden: GardenNumber) {
  @outings.begin_visit(garden)
  @flourishes = Effects.at_rest(@journey.world)
  resume()
}

// Whether the map was opened in the middle of a visit, which it can then lead back to.
pub live has_paused_visit = @outings.is_visiting() and not @journey.is_over

pub fn return_to_visit() { @phase = :paused }

pub fn pause() {
  if @phase == :playing { @phase = :paused }
}

// A key that was let go in the meantime may never have been reported.
pub fn resume() {
  controls.release_all()
  @phase = :playing
}

pub fn restart_garden() {
  @outings.restart_garden()
  resume()
}

pub fn take_detour() {
  resume()
  events = @outings.take_detour()
  for event in events { react_to(event) }
}

task pause_when_left {
  loop {
    await Window.wait_for(["blur", "visibilitychange"])
    pause()
  }
}

// `now` is the frame's time, on the clock that stamps the player's presses.
pub fn advance(seconds: F64, now: F64) {
  @flourishes.advance(seconds, @journey.world)
  speed = if @journey.world.stones.has(:basilisk) { statue_speedup } else { 1.0 }
  @ticks_owed += seconds * speed * F64(ticks_a_second)
  while @ticks_owed >= 1.0 {
    @ticks_owed -= 1.0
    match @phase {
      :title => idle()
      :playing => {
        events = controls.play_tick(edit @outings, now)
        for event in events { react_to(event) }
      }
      :paused | :arrived(_) | :map | :visited(_, _) => {}
    }
  }
}

// The first garden goes on behind the title card.
pub fn idle() {
  claim before World.step(_, wish) { not wish.lowers_shades }

  @outings.idle(controls.pointer)
}

fn react_to(event: Event) {
  @flourishes.show(event, @journey)
  sound.play(event)

  // A gate gives both of these events, in this order, and going around gives just `:left_garden`.
  match (event, @outings.is_visiting()) {
    (:crossed(crossing), true) => @phase = :visited(crossing, saves.enter(crossing))
    (:crossed(crossing), false) => tell_of_records(crossing, saves.enter(crossing))
    (:left_garden, false) => walk_on()
    else => {}
  }
}

fn tell_of_records(crossing: Crossing, beaten: [Feat]) {
  if beaten.is_empty() { return }
  headline = news.headline(crossing, beaten)
  if @outings.walk.is_over {
    toasts.show(headline, kind: :success)
  } else {
    news.announce(headline)
  }
}

// Saves the walk, and shows the party if that's where it has come to.
fn walk_on() {
  proved require not @outings.is_visiting()

  if @outings.walk.is_over {
    saves.finish(@outings)
    show_picture(@outings.walk.progress)
  } else {
    saves.keep(@outings)
  }
}
