// Dust, splashes, apologies and easing. None of it changes how the game is played.
import ../rules/geometry { Point, heading, point, rect }
import ../rules/journey { Event, Journey }
import ../rules/terrain { garden_height, garden_width }
import ../rules/world { World }
import ./brush { Brush, Color, box }
import ./dice { Dice }
import ./gate
import ./remarks

const spark_gravity = 420.0
const remark_seconds = 2.0

data Spark { position: Point, velocity: Point, color: Color, seconds_left: F64 }

// The shades, the gate and the curtain between gardens each ease between 0 and 1.
pub type Effects {
  pub readonly shades_lowered: F64 = 0.0,
  pub readonly gate_openness: F64 = 0.0,
  curtain: F64 = 0.0,
  sparks: List<Spark> = [],
  remark: Text = "",
  remark_seconds_left: F64 = 0.0,
  dice: Dice = Dice(1),
}

pub fn Effects.new() -> Effects { Effects {} }

// As they are once nothing has happened for a while.
pub fn Effects.at_rest(world: World) -> Effects {
  var effects = Effects()
  effects.advance(remark_seconds, world)
  effects
}

pub fn Effects.show(edit self, event: Event, journey: Journey) {
  world = journey.world
  match event {
    :sprang => @burst(world.him.position, 0xfff6e2, 5)
    :petrified(subject) => @burst(world.bounds_of(subject).center(), 0xe4e1da, 18)
    :woke(subject) => @burst(world.bounds_of(subject).center(), 0x8d8d94, 16)
    :picked_flower => @burst(world.garden.flower, gate.petals[journey.progress.garden], 26)
    :tumbled(:soaked, spot) => @burst(spot, 0xc8f2ff, 40)
    :tumbled(:prickled, spot) => @burst(spot, 0xd23c5c, 30)
    :crossed(_) => {}
    :left_garden => if not journey.is_visit { self = Effects { curtain: 1.0 } }
  }

  if remarks.remark_on(event, journey) is some(remark) {
    @remark = remark
    @remark_seconds_left = remark_seconds
  }
}

fn Effects.burst(edit self, center: Point, color: Color, count: Int) {
  for _ in 0..count {
    direction = heading(@dice.between(0, 6.28))
    velocity = direction * @dice.between(40, 190) - point(0, 110)
    seconds_left = @dice.between(0.35, 0.8)
    @sparks.push(Spark { position: center + direction * 24.0, velocity, color, seconds_left })
  }
}

fn eased(value: F64, is_on: Bool, most: F64) -> F64 {
  (value + (if is_on { most } else { -most })).clamp(0, 1)
}

pub fn Effects.advance(edit self, seconds: F64, world: World) {
  @shades_lowered = eased(@shades_lowered, world.him.are_shades_down, seconds * 16.0)
  @gate_openness = eased(@gate_openness, world.is_gate_open(), seconds * 5.0)
  @curtain = eased(@curtain, false, seconds * 2.2)
  @remark_seconds_left -= seconds
  for edit spark in @sparks {
    spark.velocity.y += spark_gravity * seconds
    spark.position += spark.velocity * seconds
    spark.seconds_left -= seconds
  }

  @sparks.retain(spark => spark.seconds_left > 0.0)
}

pub fn Effects.draw(self, brush: Brush, world: World) {
  for spark in @sparks {
    brush.disc(spark.position, 1.0 + 5.0 * spark.seconds_left, spark.color)
  }

  if @remark_seconds_left > 0.0 {
    brush.faded(@remark_seconds_left * 4.0, () => remarks.draw(brush, @remark, world.him.eye()))
  }

  if @curtain > 0.0 {
    brush.faded(@curtain, () => brush.fill(box(rect(0, 0, garden_width, garden_height)), 0x142622))
  }
}
