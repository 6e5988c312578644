// A thin layer over the canvas. Every color goes through the brush, so the same drawing can be
// painted alive, in stone, or dimmed by the evening.
import browser
import math { tau }
import ../rules/geometry { Point, Rect }

// Red, green and blue, written as 0xrrggbb.
pub type Color = Int

pub const ink = 0x26202e
pub const white = 0xffffff
pub const gold = 0xffd257

const typeface = "Georgia, 'Liberation Serif', serif"

// The pits and cracks in anything that's stone.
const weathering = "M-30-8h1M-22 6h1M-12-11h1M-7 12h1M9-15h1M13 9h1M22 2h1M31-9h1M37-17h1M5 22h1"
  + "M-8-22h1M-19-20l3 9l-4 4l3 6M24 22l-4-8l3-5"

pub data Brush {
  pen: CanvasRenderingContext2D,
  is_stone: Bool = false,
  shade: Color = ink,
  dimness: F64 = 0.0,
}

fn channel(color: Color, shift: Int) -> F64 { F64((color >> shift) & 0xff) }

pub fn mix(from: Color, to: Color, share: F64) -> Color {
  [16, 8, 0].sum(shift => {
    level = channel(from, shift) + (channel(to, shift) - channel(from, shift)) * share
    level.round().to_int_clamped(0, 255) << shift
  })
}

expect mix(0x000000, 0xff8040, 0.25) == 0x402010

pub fn css(color: Color, alpha: F64 = 1.0) -> Text {
  "#{color.hex(6)}{(alpha * 255.0).to_int_clamped(0, 255).hex(2)}"
}

fn Brush.paint(self, color: Color) -> Text {
  if not @is_stone { return css(mix(color, @shade, @dimness)) }
  lightness = (0.3 * channel(color, 16) + 0.6 * channel(color, 8) + 0.1 * channel(color, 0)) / 255.0
  css(mix(0x77787f, 0xf4f2ec, lightness))
}

pub fn Brush.in_stone(self, is_stone: Bool) -> Brush { Brush { ..self, is_stone } }

// Paths are written as they are in SVG.
pub fn Brush.fill(self, path: Str, color: Color) {
  @pen.fill_style = @paint(color)
  @pen.fill(Path2D(path))
}

pub fn Brush.line(self, path: Str, color: Color, width: F64) {
  @set_line(@paint(color), width)
  @pen.stroke(Path2D(path))
}

// Fills a path and outlines it.
pub fn Brush.shape(self, path: Str, color: Color) {
  @fill(path, color)
  if @is_stone { @inside(path, () => @line(weathering, ink, 1.4)) }
  @set_line(css(ink), 2)
  @pen.stroke(Path2D(path))
}

pub fn Brush.segment(self, from: Point, to: Point, color: Color, width: F64) {
  @set_line(if color == ink { css(ink) } else { @paint(color) }, width)
  @pen.begin_path()
  @pen.move_to(from.x, from.y)
  @pen.line_to(to.x, to.y)
  @pen.stroke()
}

fn Brush.set_line(self, style: Str, width: F64) {
  @pen.stroke_style = style
  @pen.line_width = width
  @pen.line_cap = :round
  @pen.line_join = :round
}

pub fn Brush.disc(self, center: Point, radius: F64, color: Color) {
  @pen.fill_style = @paint(color)
  @pen.begin_path()
  @pen.arc(center.x, center.y, radius, 0, tau)
  @pen.fill()
}

// Fills a rectangle with colors that are evenly spaced from its top to its bottom.
pub fn Brush.wash(self, area: Rect, colors: [Color]) {
  gradient = @pen.create_linear_gradient(0, area.top, 0, area.bottom)
  for i, color in colors {
    gradient.add_color_stop(F64(i) / F64(max(colors.size - 1, 1)), @paint(color))
  }

  @pen.fill_style = gradient
  @pen.fill_rect(area.left, area.top, area.width(), area.height())
}

pub fn Brush.glow(self, center: Point, radius: F64, color: Color, alpha: F64) {
  gradient = @pen.create_radial_gradient(center.x, center.y, 0, center.x, center.y, radius)
  gradient.add_color_stop(0, css(color, alpha: alpha))
  gradient.add_color_stop(0.4, css(color, alpha: alpha * 0.4))
  gradient.add_color_stop(1, css(color, alpha: 0))
  @pen.fill_style = gradient
  @pen.fill_rect(center.x - radius, center.y - radius, radius * 2.0, radius * 2.0)
}

// Centers the text on a spot of its baseline. The style is as in CSS, such as "bold 16px".
pub fn Brush.write(self, text: Str, spot: Point, style: Str, color: Color) {
  @pen.fill_style = @paint(color)
  @pen.font = "{style} {typeface}"
  @pen.text_align = :center
  @pen.fill_text(text, spot.x, spot.y)
}

pub fn Brush.width_of(self, text: Str, style: Str) -> F64 {
  @pen.font = "{style} {typeface}"
  @pen.measure_text(text).width
}

// Draws with the origin moved. A drawing that's flipped faces left, and turns the other way too.
pub fn Brush.at(
  self,
  origin: Point,
  angle: F64 = 0.0,
  scale: F64 = 1.0,
  is_flipped: Bool = false,
  draw: fn(),
) {
  @pen.save()
  @pen.translate(origin.x, origin.y)
  @pen.scale(if is_flipped { -scale } else { scale }, scale)
  @pen.rotate(angle)
  draw()
  @pen.restore()
}

pub fn Brush.faded(self, alpha: F64, draw: fn()) {
  @pen.save()
  @pen.global_alpha = @pen.global_alpha * alpha.clamp(0, 1)
  draw()
  @pen.restore()
}

pub fn Brush.inside(self, path: Str, draw: fn()) {
  @pen.save()
  @pen.clip(Path2D(path))
  draw()
  @pen.restore()
}

pub fn oval(x: F64, y: F64, across: F64, down: F64) -> Text {
  half = "a{across} {down} 0 1 0"
  "M{x - across} {y}{half} {2.0 * across} 0{half} {-2.0 * across} 0Z"
}

pub fn box(area: Rect) -> Text {
  "M{area.left} {area.top}H{area.right}V{area.bottom}H{area.left}Z"
}
