// His tail is a chain that's dragged behind him, and droops over the edge of whatever he's on.
import ./geometry { Point, Shape, point, rect }
import ./terrain { Terrain }

const link_count = 16
const link_length = 7.0
const droop_a_tick = 0.9

// A link that has sunk this far into a floor is lifted out, as it's dragged over the edge.
const scramble = 5.0

// Each link is a spot on his underside, from the thickest to the tip.
pub data Tail { links: List<Point> }

pub fn Tail.new(root: Point) -> Tail {
  Tail { links: List.filled_by(link_count, i => root - point(F64(i) * link_length, 0)) }
}

pub fn Tail.follow(edit self, root: Point, terrain: Terrain) {
  @links[0] = root
  for i in 1..@links.size {
    (leader, was) = (@links[i - 1], @links[i])
    offset = was + point(0, droop_a_tick) - leader
    wanted = leader + offset.unit() * min(offset.length(), link_length)
    floor = terrain.floor_under(rect(wanted.x, was.y - scramble, wanted.x, was.y - scramble))

    // A floor can't hold a link back once its leader has gone over the edge.
    @links[i] = point(wanted.x, min(wanted.y, max(floor, leader.y - link_length)))
  }
}

// The middle and the radius of his body at each link. Its humps stay where they are on the ground
// while he slides through them, as a snake's bends do, and whatever dangles curls.
pub fn Tail.coils(self) -> List<(Point, F64)> {
  List.filled_by(@links.size, i => {
    along = F64(i) / F64(link_count)
    radius = 11.5 - 9.5 * along * along.sqrt()
    hump = (1.0 + (@links[i].x / 9.5).sin()) * min(F64(i) * 1.3, 5.5)
    curl = ((@links[i].y - @links[0].y) / 11.0).sin() * 6.0
    (@links[i] + point(curl, -radius - hump), radius)
  })
}

pub fn Tail.shapes(self) -> List<Shape> {
  @coils().map(((center, radius)) => Shape.disc(center, radius))
}
