import ./basilisk { Stride }
import ./geometry { point }
import ./journey { Attempt }

fn run(edit outings: Outings, ticks: Int, moves: Moves = Moves {}) -> List<Event> {
  var events = List<Event>(), presses = Presses()
  for _ in 0..ticks { events.append(outings.tick(edit presses, moves, 0)) }
  events
}

fn put_him_at(edit outings: Outings, spot: Point) {
  if edit outings.visit is some(visit) { visit.world.him = basilisk.Basilisk(spot) }
}

test "a visit begins as a restart does" {
  garden = each(0..8)
  var outings = Outings(Progress { garden })
  outings.restart_garden()
  outings.begin_visit(garden)
  expect outings.current().world == outings.walk.world and outings.current().daze == 110
}

test "a visit ends at its own gate, and the walk goes nowhere" {
  var outings = Outings(Progress {})
  outings.begin_visit(2)
  put_him_at(edit outings, point(1190, 600))
  expect run(edit outings, 50) is [:crossed(_), :left_garden]
  expect outings.current().is_over and outings.current().progress.garden == 2
  expect outings.walk == Journey(Progress {})
}

test "the flower is there on every try of a visit, though the walk has picked it" {
  var outings = Outings(Progress { flowers: [0] })
  outings.begin_visit(0)
  for _ in 0..2 {
    expect not outings.current().has_flower() and outings.current().attempt == Attempt {}
    put_him_at(edit outings, point(640, 300))
    expect run(edit outings, 120).has(:picked_flower)
    outings.restart_garden()
  }
}

type Act = visit(GardenNumber) | stride(Stride, springs: Bool) | glance | restart | detour | idle

test "whatever is done on visits, the walk is as it was left" (acts: List<Act>) {
  var outings = Outings(Progress {}), presses = Presses()
  _ = run(edit outings, 60, moves: Moves { stride: :right, springs: true })
  left = copy outings
  outings.begin_visit(0)
  for act in acts {
    match act {
      :visit(garden) => outings.begin_visit(garden)
      :stride(stride, springs) => _ = run(edit outings, 120, moves: Moves { stride, springs })
      :glance => {
        presses.tap(0)
        pointer = outings.current().world.pose(0).bounds.center()
        _ = outings.tick(edit presses, Moves { pointer }, 0)
      }
      :restart => outings.restart_garden()
      :detour => _ = outings.take_detour()
      :idle => outings.idle(point(0, 0))
    }
  }

  outings.end_visit()
  expect outings == left
}
