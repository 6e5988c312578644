// Where a motion with a period of four seconds is after each of them, to the nearest unit.
fn track(motion: Motion, phase: F64 = 0.0) -> List<(F64, F64)> {
  thing = Thing { kind: :leaf, motion, period: 4, phase }
  [0, 200, 400, 600].map(age => (thing.center(age).x.round(), thing.center(age).y.round()))
}

test "a drift sways as it goes, and starts again at its end" {
  drift = Motion.drift(point(100, 0), point(100, 400), 10)
  expect track(drift, phase: 0.5) == [(110.0, 200.0), (93.0, 300.0), (100.0, 0.0), (93.0, 100.0)]
}

test "a toss is a parabola" {
  toss = Motion.toss(point(0, 700), point(200, 700), 400)
  expect track(toss) == [(0.0, 700.0), (50.0, 400.0), (100.0, 300.0), (150.0, 400.0)]
}

test "pacing and fluttering both come back" {
  pace = Motion.pace(point(0, 9), point(80, 9))
  expect track(pace) == [(0.0, 9.0), (40.0, 9.0), (80.0, 9.0), (40.0, 9.0)]
  flutter = Motion.flutter(point(50, 9), point(30, 5))
  expect track(flutter) == [(50.0, 9.0), (80.0, 9.0), (50.0, 9.0), (20.0, 9.0)]
}

test "a fountain reaches down to its nozzle however high it is" {
  fountain = Thing { kind: :fountain, motion: :surge(point(100, 600), 50, 250), period: 4 }
  expect fountain.bounds(0) == geometry.rect(62, 530, 138, 600)
  expect fountain.bounds(400) == geometry.rect(62, 330, 138, 600)
}
