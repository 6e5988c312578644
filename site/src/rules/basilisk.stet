// How the basilisk runs, springs and lands. Speeds are in units a second.
import ./geometry { Point, Ray, Rect, Shape, point, rect }
import ./tail { Tail }
import ./terrain { Terrain, garden_width }
import ./stones { ticks_a_second }

const tick_seconds = 1.0 / F64(ticks_a_second)

const half_width = 18.0
const height = 72.0
pub const eye_height = 58.0

const run_speed = 260.0
const run_acceleration = 2600.0
const spring_speed = 660.0
const gravity = 1700.0
const fastest_fall = 900.0

// He can still spring for this long after slipping off an edge, since people press a little late.
const grace_ticks = 20

pub table Stride | sign: F64 {
  left           | -1.0
  still          | 0.0
  right          | 1.0
}

// What the player is asking for during one tick. `aim` is the spot that he should look at.
pub data Wish {
  stride: Stride = :still,
  springs: Bool = false,
  aim: Point = Point {},
  lowers_shades: Bool = false,
  // A press that has made its stone keeps his shades down, but petrifies nothing more.
  is_spent: Bool = false,
}

// His position is the middle of his underside.
pub data Basilisk {
  position: Point,
  tail: Tail,
  velocity: Point = Point {},
  look: Point = point(1, 0),
  are_shades_down: Bool = false,
  footing_ticks: Int = grace_ticks,
}

pub fn Basilisk.new(position: Point) -> Basilisk { Basilisk { position, tail: Tail(position) } }

pub fn Basilisk.is_standing(self) -> Bool { @footing_ticks == grace_ticks }
pub fn Basilisk.eye(self) -> Point { @position - point(0, eye_height) }
pub fn Basilisk.sight(self) -> Ray { Ray { origin: @eye(), direction: @look } }

// His head and raised body, which are what bump into things. The tail just trails along.
pub fn Basilisk.bounds(self) -> Rect {
  rect(@position.x - half_width, @position.y - height, @position.x + half_width, @position.y)
}

// What a reflection can catch, right to the tip of his tail. His crown and snout stick out of it.
pub fn Basilisk.shapes(self) -> List<Shape> { @tail.shapes() + [Shape.block(@bounds())] }

pub fn Basilisk.step(edit self, wish: Wish, terrain: Terrain) {
  @steer(wish)
  @move_across(terrain)
  @move_up_or_down(terrain)
  @tail.follow(@position, terrain)
  @look = (wish.aim - @eye()).unit()
  @are_shades_down = wish.lowers_shades
}

// How he would be after one more tick.
pub spec fn Basilisk.after(self, wish: Wish, terrain: Terrain) -> Basilisk {
  var next = copy self
  next.step(wish, terrain)
  next
}

fn Basilisk.steer(edit self, wish: Wish) {
  most = run_acceleration * tick_seconds
  @velocity.x += (wish.stride.sign * run_speed - @velocity.x).clamp(-most, most)
  @velocity.y = min(@velocity.y + gravity * tick_seconds, fastest_fall)
  if wish.springs and @footing_ticks > 0 {
    @velocity.y = -spring_speed
    @footing_ticks = 0
  }
}

fn Basilisk.move_across(edit self, terrain: Terrain) {
  wanted = @position.x + @velocity.x * tick_seconds
  @position.x = wanted.clamp(half_width, garden_width - half_width)
  for wall in terrain.walls {
    if not wall.overlaps(@bounds()) { continue }
    @position.x = if @velocity.x > 0.0 { wall.left - half_width } else { wall.right + half_width }
  }

  if @position.x != wanted { @velocity.x = 0.0 }
}

fn Basilisk.move_up_or_down(edit self, terrain: Terrain) {
  floor = terrain.floor_under(@bounds())
  @position.y += @velocity.y * tick_seconds
  if @velocity.y >= 0.0 and @position.y >= floor {
    @position.y = floor
    @velocity.y = 0.0
    @footing_ticks = grace_ticks
    return
  }

  @footing_ticks = max(@footing_ticks - 1, 0)
  for wall in terrain.walls {
    if not wall.overlaps(@bounds()) { continue }
    @position.y = wall.bottom + height
    @velocity.y = 0.0
  }
}
