// What there is to stand on and bump into.
import ./geometry { Rect }

// A garden is one screen, so that no mirror is ever out of sight.
pub const garden_width = 1280.0
pub const garden_height = 720.0

// A wall is solid on every side. A ledge holds him only from above, so he can spring up through
// one, and nothing that turns to stone can trap him.
pub data Terrain { walls: List<Rect>, ledges: List<Rect> = [] }

// The height at which the body would come to rest if it dropped, or infinity if it never would.
pub fn Terrain.floor_under(self, body: Rect) -> F64 {
  min(highest_under(body, @walls), highest_under(body, @ledges))
}

fn highest_under(body: Rect, floors: [Rect]) -> F64 {
  var highest = F64.infinity()
  for floor in floors {
    if floor.top >= body.bottom and floor.left < body.right and body.left < floor.right {
      highest = min(highest, floor.top)
    }
  }

  highest
}
