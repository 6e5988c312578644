// Turns the keys and the pointer into what the player wishes for.
import ./rules/basilisk { Stride, Wish }
import ./rules/geometry { Point, point }
import ./rules/terrain { garden_width }

pub type Control = left | right | spring | shades

// These are places on the keyboard, so they're in the same spot in every layout.
table control_for(code: Str) -> Control? {
  "ArrowLeft" or "KeyA"          => :left
  "ArrowRight" or "KeyD"         => :right
  "ArrowUp" or "KeyW" or "Space" => :spring
  "ArrowDown" or "KeyS"          => :shades
  else                           => none
}

// A press counts for at least this many ticks. So a tap between two frames isn't lost, and nor is
// a spring that's asked for just before he lands.
const tap_ticks = 24

// What's being held, by the name of the key or the button that holds it.
var held = Map<Text, Control>()
var spring_ticks = 0
var glance_ticks = 0

pub var pointer = point(560, 400)

pub fn hold(holder: Str, control: Control) {
  @held[holder] = control
  if control == :spring { @spring_ticks = tap_ticks }
  if control == :shades { @glance_ticks = tap_ticks }
}

pub fn release(holder: Str) { @held.retain((other, _) => other != holder) }

pub fn release_all() {
  @held = Map<Text, Control>()
  @spring_ticks = 0
  @glance_ticks = 0
}

// It takes a new press to lower them again.
pub fn raise_shades() {
  @held.retain((_, control) => control != :shades)
  @glance_ticks = 0
}

pub fn press_key(event: KeyEvent) {
  if event.ctrl or event.meta or event.alt { return }
  control = control_for(event.code) else return
  event.prevent_default()
  if not event.repeat { hold(event.code, control) }
}

pub fn move_pointer(event: PointerEvent) {
  @pointer = point(event.x, event.y) * (garden_width / event.width)
}

pub fn press_pointer(event: PointerEvent) {
  move_pointer(event)
  if event.button == 0 and not event.touch { hold("pointer", :shades) }
}

// A finger can't hover, so it aims while it's down, and he glances when it's lifted.
pub fn lift_pointer(event: PointerEvent) {
  release("pointer")
  if event.touch { @glance_ticks = tap_ticks }
}

// If both directions are held, the later one wins.
fn stride() -> Stride {
  match @held.values().last_where(control => control is :left | :right) {
    none => :still
    some(:left) => :left
    some(_) => :right
  }
}

// Call this once for each tick.
pub fn next_wish(aim: Point) -> Wish {
  wish = Wish {
    stride: stride(),
    springs: @spring_ticks > 0,
    aim,
    lowers_shades: @glance_ticks > 0 or @held.any((_, control) => control == :shades),
  }

  @spring_ticks = max(@spring_ticks - 1, 0)
  @glance_ticks = max(@glance_ticks - 1, 0)
  wish
}
