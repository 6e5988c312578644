// Scatters details such as leaves and stars, the same way every time that a scene is painted.
import random
import ../rules/geometry { Point, Rect, point }

pub type Dice { generator: random.Rng }

pub fn Dice.new(seed: Int) -> Dice { Dice { generator: random.new(seed) } }

pub fn Dice.between(edit self, low: F64, high: F64) -> F64 {
  low + (high - low) * @generator.float()
}

pub fn Dice.spot_in(edit self, area: Rect) -> Point {
  x = @between(area.left, area.right)
  point(x, @between(area.top, area.bottom))
}

pub fn Dice.pick<T: Copy>(edit self, choices: [T]) -> T { choices[@generator.below(choices.size)] }

// Numbers from `low` to `high` that are about `gap` apart.
pub fn spaced(low: F64, high: F64, gap: F64) -> List<F64> {
  count = ((high - low) / gap).round().to_int_clamped(1, 1000)
  List.filled_by(count + 1, i => low + (high - low) * F64(i) / F64(count))
}

expect spaced(10, 40, 11) == [10.0, 20.0, 30.0, 40.0]
