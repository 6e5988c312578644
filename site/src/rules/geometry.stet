// Points, shapes and rays, in the units that a garden is drawn in. y points down.

pub data Point { x: F64 = 0.0, y: F64 = 0.0 }
pub Point is vector

pub fn point(x: F64, y: F64) -> Point { Point { x, y } }

// The direction that makes this angle with the x axis.
pub fn heading(angle: F64) -> Point { point(angle.cos(), angle.sin()) }

pub fn Point.dot(self, other: Point) -> F64 { @x * other.x + @y * other.y }
pub fn Point.length(self) -> F64 { @dot(self).sqrt() }
pub fn Point.angle(self) -> F64 { @y.atan2(@x) }
pub fn Point.perpendicular(self) -> Point { point(-@y, @x) }

// The same direction with a length of 1. Zero has no direction, so it's taken to point right.
pub fn Point.unit(self) -> Point {
  if @length() == 0.0 { point(1.0, 0.0) } else { self / @length() }
}

pub data Rect { left: F64, top: F64, right: F64, bottom: F64 }

pub fn rect(left: F64, top: F64, right: F64, bottom: F64) -> Rect {
  Rect { left, top, right, bottom }
}

pub fn Rect.around(center: Point, width: F64, height: F64) -> Rect {
  (left, top) = (center.x - width / 2.0, center.y - height / 2.0)
  rect(left, top, left + width, top + height)
}

pub fn Rect.width(self) -> F64 { @right - @left }
pub fn Rect.height(self) -> F64 { @bottom - @top }
pub fn Rect.center(self) -> Point { point(@left + @right, @top + @bottom) / 2.0 }
pub fn Rect.has(self, spot: Point) -> Bool { @left < spot.x < @right and @top < spot.y < @bottom }

// Rectangles that only touch don't overlap.
pub fn Rect.overlaps(self, other: Rect) -> Bool {
  @left < other.right and other.left < @right and @top < other.bottom and other.top < @bottom
}

// The direction has a length of 1.
pub data Ray { origin: Point, direction: Point }

pub fn Ray.at(self, distance: F64) -> Point { @origin + @direction * distance }

// A block and a disc are solid, so a ray that starts inside one meets it at once. A dome is round
// too, but can be met only from outside.
pub type Shape =
  | block(Rect)
  | disc(center: Point, radius: F64)
  | dome(center: Point, radius: F64)
  | pane(from: Point, to: Point)

// How far the ray goes before it meets the shape, or none if it misses.
pub fn Ray.distance_to(self, shape: Shape) -> F64? {
  // Nothing behind him is ever met.
  claim if result is some(distance) { distance >= 0.0 }

  match shape {
    :block(block) => @distance_to_block(block)
    :disc(center, radius) if (center - @origin).length() <= radius => 0.0
    :dome(center, radius) if (center - @origin).length() < radius => none
    :disc(center, radius) | :dome(center, radius) => @distance_to_circle(center, radius)
    :pane(from, to) => @distance_to_pane(from, to)
  }
}

// The ray that leaves the shape, when this one has met it after `distance`.
pub fn Ray.reflected(self, shape: Shape, distance: F64) -> Ray {
  claim identical(result.origin, @at(distance))

  origin = @at(distance)
  normal = shape.normal_at(origin)
  Ray { origin, direction: @direction - normal * (2.0 * @direction.dot(normal)) }
}

fn Shape.normal_at(self, spot: Point) -> Point {
  match self {
    :block(block) => {
      offset = spot - block.center()
      is_on_side = offset.x.abs() * block.height() > offset.y.abs() * block.width()
      if is_on_side { point(1.0, 0.0) } else { point(0.0, 1.0) }
    }
    :disc(center, _) | :dome(center, _) => (spot - center).unit()
    :pane(from, to) => (to - from).perpendicular().unit()
  }
}

fn Ray.distance_to_block(self, block: Rect) -> F64? {
  (enter_x, leave_x) = try span_between(block.left, block.right, @origin.x, @direction.x)
  (enter_y, leave_y) = try span_between(block.top, block.bottom, @origin.y, @direction.y)
  enter = max(max(enter_x, enter_y), 0.0)
  if enter <= min(leave_x, leave_y) { enter } else { none }
}

// The distances at which a ray enters and leaves the band from `low` to `high`, along one axis.
fn span_between(low: F64, high: F64, start: F64, pace: F64) -> (F64, F64)? {
  if pace == 0.0 {
    return if low <= start <= high { (0.0, F64.infinity()) } else { none }
  }

  (first, second) = ((low - start) / pace, (high - start) / pace)
  (min(first, second), max(first, second))
}

// It's for a ray that doesn't start inside.
fn Ray.distance_to_circle(self, center: Point, radius: F64) -> F64? {
  offset = center - @origin
  (ahead, miss) = (offset.dot(@direction), offset.dot(@direction.perpendicular()))
  if not (ahead >= 0.0 and miss.abs() <= radius) { return none }

  // Rounding can put a ray that starts on the edge just inside it.
  distance = ahead - (radius * radius - miss * miss).sqrt()
  if distance > 0.0 { distance } else { 0.0 }
}

fn Ray.distance_to_pane(self, from: Point, to: Point) -> F64? {
  along = to - from
  approach = @direction.dot(along.perpendicular())
  if approach == 0.0 { return none }
  distance = (from - @origin).dot(along.perpendicular()) / approach
  share = (@at(distance) - from).dot(along) / along.dot(along)
  if distance >= 0.0 and 0.0 <= share <= 1.0 { distance } else { none }
}
