import ./basilisk { Basilisk, Wish }
import ./garden { Garden }
import ./journey { Attempt, Journey }
import ./progress { Progress }
import ./world { World }

// He's put in the gateway of a garden that has no gnomes, with this much spent.
fn crossing_of(garden: GardenNumber, ticks: Size, stones: Size, has_flower: Bool) -> Crossing {
  plan = Garden { ..gardens.all[garden], things: [] }
  var journey = Journey {
    progress: Progress { garden, flowers: if has_flower { [garden] } else { [] } },
    world: World(plan),
    attempt: Attempt { ticks: ticks - 1, stones },
  }

  journey.world.him = Basilisk(plan.gate)
  [:crossed(crossing), ..] = journey.step(Wish {}) else panic("he didn't leave")
  crossing
}

test "each record may come from a different crossing, and a tie as shown beats nothing" {
  var records = Records()
  expect records.is_open(0) and not records.is_open(1)
  expect records.enter(crossing_of(0, 2478, 3, false)) == [:time, :stones]
  expect records.best(0) == Best { tenths: 123, stones: 3 }
  expect records.is_open(1) and not records.is_open(2)

  expect records.enter(crossing_of(0, 3000, 2, true)) == [:stones, :flower]
  expect records.best(0) == Best { tenths: 123, stones: 2, has_flower: true }

  before = copy records
  expect records.enter(crossing_of(0, 2462, 2, false)) == [] and records == before
  expect records.enter(crossing_of(0, 2459, 2, true)) == [:time]
}

test "crossing the last garden opens nothing beyond it" {
  var records = Records()
  _ = records.enter(crossing_of(7, 2000, 4, false))
  expect records.furthest == 7
}

test "a record at or under par earns a rosette, and so does the flower" {
  var records = Records()
  expect records.rosettes() == 0 and all_rosettes == 24

  // The Lily Pond's pars are 5.5 seconds and 2 stones, and the next garden's are 6.0 and 3.
  for (garden, ticks, stones, has_flower, rosettes) in [
    (0, 1120, 3, false, 0),
    (0, 1119, 3, false, 1),
    (0, 9000, 2, false, 2),
    (0, 9000, 9, true, 3),
    (0, 800, 1, true, 3),
    (1, 1200, 3, false, 5),
  ] {
    _ = records.enter(crossing_of(garden, ticks, stones, has_flower))
    expect records.rosettes() == rosettes
  }
}

type Few = Int where 1 <= it <= 5

type Step =
  | cross(garden: GardenNumber, quarters: Few, stones: Few, has_flower: Bool)
  | reach(GardenNumber)

test "the records are the best of all the crossings, and read back as they were" (
  steps: List<Step>,
) {
  var records = Records(), crossings = List<Crossing>(), reached: List<Int> = [0]
  for step in steps {
    match step {
      :cross(garden, quarters, stones, has_flower) => {
        crossing = crossing_of(garden, quarters * 50, stones, has_flower)
        _ = records.enter(crossing)
        crossings.push(crossing)
        reached.push(garden + 1)
      }
      :reach(garden) => {
        records.credit(garden, [])
        reached.push(garden)
      }
    }
  }

  expect json.try_decode<Records>(json.encode(records)) == records
  for garden in 0..8 {
    here = crossings.filter(crossing => crossing.garden == garden)
    best = records.best(garden)
    expect best.tenths == here.map(crossing => crossing.score.tenths).min()
    expect best.stones == here.map(crossing => crossing.score.stones).min()
    expect best.has_flower == here.any(crossing => crossing.has_flower)
    expect records.is_open(garden) == reached.any(other => other >= garden)
  }
}
