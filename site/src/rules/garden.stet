// The plan of one garden, which never changes while it's played.
import ./basilisk { Basilisk }
import ./gaze { Gaze, Obstacle, Role }
import ./geometry { Point, Rect, Shape, point, rect }
import ./score { Score }
import ./stones { Stones, Subject, gnome_ticks, stone_ticks }
import ./terrain { Terrain, garden_height, garden_width }
import ./things { Thing }

pub type Material = turf | hedge | masonry
pub data Wall { bounds: Rect, material: Material }

pub type Mirror =
  | pond(left: F64, right: F64, level: F64)
  | urn(center: Point, radius: F64)
  | glass(from: Point, to: Point)

fn Mirror.shape(self) -> Shape {
  match self {
    :pond(left, right, level) => :pane(point(left, level), point(right, level))
    :urn(center, radius) => :dome(center, radius)
    :glass(from, to) => :pane(from, to)
  }
}

// `start` and `gate` are spots on the ground.
pub data Garden {
  name: Text,
  hint: Text,
  par: Score,
  start: Point,
  gate: Point,
  flower: Point,
  walls: List<Wall>,
  brambles: List<Rect> = [],
  mirrors: List<Mirror> = [],
  things: List<Thing>,
}

// Whether it's one of the things that a gaze can meet here, with that thing's own shape and role.
pub spec fn Garden.contains(self, obstacle: Obstacle, ages: [Int], him: Basilisk) -> Bool {
  shape = obstacle.shape
  match obstacle.role {
    :subject(:basilisk) => any part in him.shapes() { identical(shape, part) }
    :subject(:thing(id)) => {
      0 <= id < min(@things.size, ages.size)
        and is_on_screen(@things[id].bounds(ages[id]))
        and identical(shape, Shape.block(@things[id].bounds(ages[id])))
    }
    :mirror(id) => 0 <= id < @mirrors.size and identical(shape, @mirrors[id].shape())
    :scenery => {
      is_wall = any wall in @walls { identical(shape, Shape.block(wall.bounds)) }
      is_wall or any patch in @brambles { identical(shape, Shape.block(patch)) }
    }
  }
}

spec fn is_on_screen(bounds: Rect) -> Bool {
  bounds.left < 1280.0 and 0.0 < bounds.right and bounds.top < 720.0 and 0.0 < bounds.bottom
}

spec fn lists(scene: [Obstacle], shape: Shape, role: Role) -> Bool {
  any listed in scene { identical(listed, Obstacle { shape, role }) }
}

// Everything that a gaze can meet, when the things are at these ages.
pub fn Garden.scene(self, ages: [Int], him: Basilisk) -> List<Obstacle> {
  // Nothing is made up.
  claim every listed in result { @contains(listed, ages, him) }

  // Nothing is left out.
  claim every part in him.shapes() { lists(result, part, :subject(:basilisk)) }
  claim every wall in @walls { lists(result, :block(wall.bounds), :scenery) }
  claim every patch in @brambles { lists(result, :block(patch), :scenery) }
  claim every id, mirror in @mirrors { lists(result, mirror.shape(), :mirror(id)) }
  claim every id in 0..min(@things.size, ages.size) {
    bounds = @things[id].bounds(ages[id])
    if is_on_screen(bounds) { lists(result, :block(bounds), :subject(:thing(id))) }
  }

  var scene = him.shapes().map(shape => Obstacle { shape, role: :subject(:basilisk) })
  for wall in @walls {
    scene.push(Obstacle { shape: :block(wall.bounds), role: :scenery })
  }

  for patch in @brambles {
    scene.push(Obstacle { shape: :block(patch), role: :scenery })
  }

  for id, mirror in @mirrors {
    scene.push(Obstacle { shape: mirror.shape(), role: :mirror(id) })
  }

  for id, thing in @things {
    // A stray glance at the sky mustn't spend a stone on something that hasn't come into view.
    bounds = thing.bounds(ages[id])
    if bounds.overlaps(rect(0, 0, garden_width, garden_height)) {
      scene.push(Obstacle { shape: :block(bounds), role: :subject(:thing(id)) })
    }
  }

  scene
}

pub fn Garden.gaze_of(self, him: Basilisk, ages: [Int]) -> Gaze {
  gaze.follow(him.sight(), @scene(ages, him))
}

pub fn Garden.terrain(self, ages: [Int], stones: Stones) -> Terrain {
  // He can stand on every stone, and on nothing that's awake.
  spec count = min(@things.size, ages.size)
  claim every id in 0..count {
    if stones.has(:thing(id)) {
      any ledge in result.ledges { identical(ledge, @things[id].bounds(ages[id])) }
    }
  }

  claim every ledge in result.ledges {
    any id in 0..count {
      stones.has(:thing(id)) and identical(ledge, @things[id].bounds(ages[id]))
    }
  }

  var ledges = List<Rect>()
  for id, thing in @things {
    if stones.has(:thing(id)) { ledges.push(thing.bounds(ages[id])) }
  }

  Terrain { walls: @walls.map(wall => wall.bounds), ledges }
}

// A gnome takes careful aim, so he stays stone for longer than anything else.
pub fn Garden.ticks_as_stone(self, subject: Subject) -> Int {
  if subject is :thing(id) and @things[id].kind == :gnome { gnome_ticks } else { stone_ticks }
}

// A gnome holds the gate shut against latecomers for as long as he's awake.
pub fn Garden.is_gate_open(self, stones: Stones) -> Bool {
  for id, thing in @things {
    if thing.kind == :gnome and not stones.has(:thing(id)) { return false }
  }

  true
}

pub fn Garden.gateway(self) -> Rect {
  rect(@gate.x - 14.0, @gate.y - 100.0, @gate.x + 60.0, @gate.y)
}

pub type Mishap = soaked | prickled

// What has gone wrong for a basilisk whose underside is here, if anything.
pub fn Garden.mishap_at(self, spot: Point) -> Mishap? {
  if @brambles.any(patch => patch.has(spot)) { return :prickled }
  is_under_water = @mirrors.any(mirror => {
    mirror is :pond(left, right, level) and left < spot.x < right and spot.y > level + 12.0
  })

  if is_under_water or spot.y > garden_height { :soaked } else { none }
}
