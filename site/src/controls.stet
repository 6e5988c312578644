// Turns the keys and the pointer into what the player wishes for.
import ./rules/basilisk { Stride }
import ./rules/geometry { Point, point }
import ./rules/journey { Event }
import ./rules/outings { Outings }
import ./rules/play { Moves }
import ./rules/presses { Presses, tap_ticks }
import ./rules/steering { Steering }
import ./rules/terrain { garden_width }

pub type Control = left | right | spring | shades

// These are places on the keyboard, so they're in the same spot in every layout.
table control_for(code: Str) -> Control? {
  "ArrowLeft" or "KeyA"          => :left
  "ArrowRight" or "KeyD"         => :right
  "ArrowUp" or "KeyW" or "Space" => :spring
  "ArrowDown" or "KeyS"          => :shades
  else                           => none
}

var steering = Steering()
var spring_ticks = 0
var glances = Presses()

pub var pointer = point(560, 400)

// A lifted finger keeps his aim until its glance is over, whatever other fingers do.
var lifted_at = Point {}
var lift_ticks = 0

// Whether any of the mouse's other buttons has been pressed since the pointer last went down.
var has_other_button = false

pub fn hold(holder: Str, control: Control, now: F64) {
  match control {
    :left => @steering.hold(holder, :left)
    :right => @steering.hold(holder, :right)
    :spring => @spring_ticks = tap_ticks
    :shades => @glances.hold(holder, now)
  }
}

pub fn slide(finger: Str, over: Stride?) { @steering.slide(finger, over) }

pub fn release(holder: Str) {
  @steering.release(holder)
  @glances.release(holder)
}

pub fn release_all() {
  @steering = Steering()
  @spring_ticks = 0
  @lift_ticks = 0
  @glances = Presses()
}

// Whether it's one of the keys that move him or his shades.
pub fn has_key(event: KeyEvent) -> Bool { control_for(event.code) is not none }

pub fn press_key(event: KeyEvent) {
  if event.ctrl or event.meta or event.alt { return }
  control = control_for(event.code) else return
  event.prevent_default()
  if not event.repeat { hold(event.code, control, event.time_stamp) }
}

pub fn move_pointer(event: PointerEvent) {
  @pointer = point(event.x, event.y) * (garden_width / event.width)
}

pub fn press_pointer(event: PointerEvent) {
  move_pointer(event)
  @has_other_button = false
  if event.button == 0 and not event.touch { hold("pointer", :shades, event.time_stamp) }
}

// A finger can't hover, so it aims while it's down, and he glances when it's lifted.
pub fn lift_pointer(event: PointerEvent) {
  release("pointer")
  if not event.touch { return }
  move_pointer(event)
  @lifted_at = @pointer
  @lift_ticks = tap_ticks
  @glances.tap(event.time_stamp)
}

// While another of the mouse's buttons is down, the pointer isn't said to be pressed or lifted.
pub fn press_button(event: PointerEvent) {
  if event.button != 0 {
    @has_other_button = true
  } else if @has_other_button {
    hold("pointer", :shades, event.time_stamp)
  }
}

pub fn lift_button(event: PointerEvent) {
  if event.button == 0 { release("pointer") }
}

// Plays one tick, in the frame whose time is `now`.
pub fn play_tick(edit outings: Outings, now: F64) -> List<Event> {
  aim = if @lift_ticks > 0 { @lifted_at } else { @pointer }
  moves = Moves { stride: @steering.stride(), springs: @spring_ticks > 0, pointer: aim }
  @lift_ticks = max(@lift_ticks - 1, 0)
  @spring_ticks = max(@spring_ticks - 1, 0)
  outings.tick(edit @glances, moves, now)
}
