// The game that's being played, and how it keeps time with the screen.
import ./controls
import ./rules/aim
import ./rules/journey { Event, Journey }
import ./rules/progress { Progress }
import ./rules/stones { ticks_a_second }

// He's stone for as long as anything else is, but nobody wants to watch that for six seconds.
const statue_speedup = 3.0

pub var walk = Journey(Progress {})

// The part of a tick that the last frame left over.
var ticks_owed = 0.0

pub fn advance(seconds: F64) {
  speed = if @walk.world.stones.has(:basilisk) { statue_speedup } else { 1.0 }
  @ticks_owed += seconds * speed * F64(ticks_a_second)
  while @ticks_owed >= 1.0 {
    @ticks_owed -= 1.0
    wish = controls.next_wish(aim.steadied(@walk.world, controls.pointer))
    for event in @walk.step(wish) { react_to(event) }
  }
}

fn react_to(event: Event) {
  // Otherwise he'd wake, still staring at himself, and turn straight back to stone.
  if event == :petrified(:basilisk) { controls.raise_shades() }
}
