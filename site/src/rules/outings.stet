// The walk, and any visit that he's making while it waits.
import ./basilisk { Wish }
import ./geometry { Point }
import ./journey { Event, Journey }
import ./play { Moves }
import ./presses { Presses }
import ./progress { GardenNumber, Progress }

// Only this file can change the walk, and each of its functions leaves it alone during a visit.
pub type Outings { pub readonly walk: Journey, pub readonly visit: Journey? = none }
  claim not @walk.is_visit
  claim if @visit is some(visit) { visit.is_visit }

pub fn Outings.new(progress: Progress) -> Outings {
  claim identical(result.walk, Journey(progress)) and result.visit is none

  Outings { walk: Journey(progress) }
}

pub fn Outings.is_visiting(self) -> Bool { @visit is not none }

// The one that's being played.
pub fn Outings.current(self) -> read Journey {
  if @visit is some(visit) { visit } else { @walk }
}

pub fn Outings.begin_visit(edit self, garden: GardenNumber) {
  claim identical(@walk, old @walk) and identical(@visit, some(Journey.visit(garden)))

  @visit = Journey.visit(garden)
}

pub fn Outings.end_visit(edit self) {
  claim identical(@walk, old @walk) and @visit is none

  @visit = none
}

// Lets one tick pass, and returns what happened in it.
pub fn Outings.tick(edit self, edit presses: Presses, moves: Moves, now: F64) -> List<Event> {
  claim @is_visiting() == old @is_visiting()
  claim if @is_visiting() { identical(@walk, old @walk) }

  if edit @visit is some(visit) { return play.tick(edit visit, edit presses, moves, now) }
  play.tick(edit @walk, edit presses, moves, now)
}

// Lets one tick pass in the walk's garden, in which he only looks about.
pub fn Outings.idle(edit self, aim: Point) {
  claim if old @is_visiting() { identical(self, old self) }

  if not @is_visiting() { @walk.world.step(Wish { aim }) }
}

// Each try of a visit is a new one, so its flower is back.
pub fn Outings.restart_garden(edit self) {
  claim if old @visit is some(visit) {
    identical(@walk, old @walk) and identical(@visit, some(Journey.visit(visit.progress.garden)))
  }

  if @visit is some(visit) { @begin_visit(visit.progress.garden) } else { @walk.restart_garden() }
}

// He can't go around a garden that he's visiting.
pub fn Outings.take_detour(edit self) -> List<Event> {
  claim if old @is_visiting() { identical(self, old self) and result.is_empty() }

  if @is_visiting() { [] } else { @walk.take_detour() }
}
