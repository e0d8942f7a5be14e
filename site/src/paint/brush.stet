// Shapes and colors that the rest of the painting is made of.
import browser
import math { tau }
import ../rules/grid { Point }

pub type Pen = CanvasRenderingContext2D

pub fn at(x: F64, y: F64) -> Point { Point { x, y } }

pub data Color { red: F64, green: F64, blue: F64 }

pub fn Color.new(red: F64, green: F64, blue: F64) -> Color { Color { red, green, blue } }

pub fn Color.mix(self, other: Color, share: F64) -> Color {
  t = share.clamp(0.0, 1.0)
  Color(
    @red + (other.red - @red) * t,
    @green + (other.green - @green) * t,
    @blue + (other.blue - @blue) * t,
  )
}

pub fn Color.lit(self, light: F64) -> Color { Color(@red * light, @green * light, @blue * light) }

pub fn Color.css(self, opacity: F64 = 1.0) -> Text {
  "rgba({@red.round()}, {@green.round()}, {@blue.round()}, {opacity.round_to(3)})"
}

// A number from 0 to 1 that looks random, but is always the same for the same seed.
pub fn noise(seed: Int) -> F64 {
  ((F64(seed) * 12.9898 + 4.1).sin() * 43758.5453).floor_mod(1.0)
}

pub fn outline(pen: Pen, points: [Point]) {
  for i, point in points {
    if i == 0 { pen.move_to(point.x, point.y) } else { pen.line_to(point.x, point.y) }
  }
}

pub fn fill(pen: Pen, color: Str) {
  pen.fill_style = color
  pen.fill()
}

pub fn stroke(pen: Pen, color: Str, width: F64) {
  pen.stroke_style = color
  pen.line_width = width
  pen.stroke()
}

pub fn polygon(pen: Pen, color: Str, points: [Point]) {
  pen.begin_path()
  outline(pen, points)
  fill(pen, color)
}

pub fn line(pen: Pen, color: Str, width: F64, points: [Point]) {
  pen.begin_path()
  outline(pen, points)
  stroke(pen, color, width)
}

pub fn oval(pen: Pen, color: Str, middle: Point, across: F64, down: F64) {
  pen.begin_path()
  pen.ellipse(middle.x, middle.y, across, down, 0, 0, tau)
  fill(pen, color)
}

// Paints something in its own coordinates, with its origin at `place`.
pub fn placed(pen: Pen, place: Point, angle: F64, paint: fn()) {
  pen.save()
  pen.translate(place.x, place.y)
  pen.rotate(angle)
  paint()
  pen.restore()
}
