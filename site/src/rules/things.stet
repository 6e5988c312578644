// The things that move about a garden. Where one is depends only on its age, which is how many
// ticks it has been awake for. So stopping its age is all that it takes to turn it to stone, and it
// can't help but carry on afterward exactly as it would have.
import math { tau }
import ./geometry { Point, Rect, point }
import ./stones { ticks_a_second }

pub table Kind | one: Str    | many: Str     | width: F64 | height: F64 {
  leaf         | "leaf"      | "leaves"      | 96         | 30
  butterfly    | "butterfly" | "butterflies" | 88         | 44
  fountain     | "fountain"  | "fountains"   | 76         | 40
  koi          | "koi"       | "koi"         | 96         | 36
  apple        | "apple"     | "apples"      | 56         | 50
  bee          | "bee"       | "bees"        | 50         | 36
  teacup       | "teacup"    | "teacups"     | 70         | 44
  balloon      | "balloon"   | "balloons"    | 58         | 68
  snail        | "snail"     | "snails"      | 50         | 34
  gnome        | "gnome"     | "gnomes"      | 40         | 68
}

// Every motion repeats. Those that don't end where they began start and finish out of sight.
pub type Motion =
  | drift(from: Point, to: Point, sway: F64)
  | flutter(center: Point, reach: Point)
  | toss(from: Point, to: Point, height: F64)
  | pace(from: Point, to: Point)
  | surge(nozzle: Point, low: F64, high: F64)

// The period is in seconds, and the phase is the share of it that has gone by at age 0.
pub data Thing { kind: Kind, motion: Motion, period: F64, phase: F64 = 0.0 }

// All that's needed to draw a thing as it is at one age.
pub data Pose { kind: Kind, bounds: Rect, velocity: Point, seconds: F64 }

// The space that it takes up. A gaze stops at its edge, and he stands on its top.
pub fn Thing.bounds(self, age: Int) -> Rect {
  bounds = Rect.around(@center(age), @kind.width, @kind.height)
  if @motion is :surge(nozzle, _, _) { Rect { ..bounds, bottom: nozzle.y } } else { bounds }
}

pub fn Thing.pose(self, age: Int) -> Pose {
  Pose {
    kind: @kind,
    bounds: @bounds(age),
    velocity: (@center(age + 1) - @center(age)) * F64(ticks_a_second),
    seconds: seconds_of(age) + @phase * @period,
  }
}

fn seconds_of(age: Int) -> F64 { F64(age) / F64(ticks_a_second) }

fn Thing.center(self, age: Int) -> Point {
  share = (seconds_of(age) / @period + @phase).floor_mod(1.0)
  turn = share * tau
  there_and_back = (1.0 - turn.cos()) / 2.0
  match @motion {
    :drift(from, to, sway) => from + (to - from) * share + point(sway * (turn * 2.5).sin(), 0)
    :flutter(center, reach) => center + point(reach.x * turn.sin(), reach.y * (turn * 2.0).sin())
    :toss(from, to, height) => {
      from + (to - from) * share - point(0, height * 4.0 * share * (1.0 - share))
    }
    :pace(from, to) => from + (to - from) * there_and_back
    :surge(nozzle, low, high) => nozzle - point(0, low + (high - low) * there_and_back)
  }
}
