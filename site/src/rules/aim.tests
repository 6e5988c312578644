import ./basilisk { Basilisk, Wish }
import ./gardens
import ./geometry { point }

fn target_of(take world: World, aim: Point) -> Subject? {
  world.step(Wish { aim })
  world.gaze().target
}

test "with help, the orchard's gnome takes up a good part of the urn" {
  var world = World(gardens.all[4])
  world.him = Basilisk(point(830, 600))
  pointers = List.filled_by(100, x => point(850.0 + F64(x), 115))
  gnome = Subject.thing(3)
  expect pointers.count(pointer => target_of(world, pointer) == gnome) < 6
  expect pointers.count(pointer => target_of(world, steadied(world, pointer)) == gnome) >= 20
}

test "he looks just where he's told to when nothing is near, even at himself" {
  var world = World(gardens.all[4])
  world.him = Basilisk(point(830, 600))
  expect steadied(world, point(900, 650)) == point(900, 650)
  expect target_of(world, steadied(world, point(900, 115))) == Subject.basilisk
}

test "an apple that's nearly in view doesn't save him from the middle of an urn" {
  var world = World(gardens.all[4])
  for _ in 0..80 { world.step(Wish {}) }
  expect target_of(world, steadied(world, point(1010, 542))) == Subject.basilisk
}
