// What a polite basilisk says about what has just happened.
import browser
import ../rules/geometry { Point, point }
import ../rules/journey { Event, Journey }
import ../rules/terrain { garden_width }
import ../rules/things { Kind }
import ./brush { Brush, ink }

table apology_to(kind: Kind) -> Str {
  :leaf      => "Oh! That's handy."
  :butterfly => "Do forgive me, madam."
  :fountain  => "I'll put it back, I promise."
  :koi       => "As you were. In a moment."
  :apple     => "Stone fruit!"
  :bee       => "So sorry. I know you're busy."
  :teacup    => "Now it's stoneware."
  :balloon   => "That oughtn't to work."
  :snail     => "You'll hardly notice."
  :gnome     => "It rather suits you."
}

// He apologizes only for the first sculpture of each kind, or he'd never stop.
pub fn remark_on(event: Event, journey: Journey) -> Text? {
  match event {
    :petrified(:basilisk) => "What a handsome… oh."
    :petrified(:thing(id)) => {
      kind = journey.world.garden.things[id].kind
      if journey.progress.poses().count(pose => pose.kind == kind) > 1 { return none }
      apology_to(kind)
    }
    :picked_flower => "For the hostess."
    :tumbled(:soaked, _) => "Damp, but undaunted."
    :tumbled(:prickled, _) => "Ow. Lovely roses, though."
    :sprang | :woke(_) | :crossed(_) | :left_garden => none
  }
}

// The bubble floats over his crown, and stays inside the garden.
pub fn draw(brush: Brush, remark: Str, eye: Point) {
  style = "italic 18px"
  half = brush.width_of(remark, style) / 2.0
  x = eye.x.clamp(half + 22.0, garden_width - half - 22.0)
  brush.at(point(x, max(eye.y - 64.0, 22.0)), () => {
    brush.shape(
      "M{-half}-16H{half}a16 16 0 0 1 0 32H7L0 25L-7 16H{-half}a16 16 0 0 1 0-32Z",
      0xfff8e7,
    )

    brush.write(remark, point(0, 6), style, ink)
  })
}
