// The people, the duke's keep and the trees. Each is painted about the point that it stands on.
import browser
import math { pi }
import ../rules/grid { Point }
import ./brush { Color, Pen, at, fill, line, oval, polygon }

pub const shadow = "rgba(20, 50, 40, 0.25)"
pub const timber = "#5a3b28"
const skin = "#f3c9a0"

// Someone who's alarmed hops about and waves.
pub fn paint_person(pen: Pen, feet: Point, coat: Str, is_alarmed: Bool, seconds: F64) {
  beat = if is_alarmed { (seconds * 11.0).sin() } else { 0.0 }
  hips = feet.plus(at(0.0, -5.0 - 3.0 * beat.abs()))
  chest = hips.plus(at(0.0, -6.0))
  hand = if is_alarmed { at(7.0, -6.0) } else { at(4.5, 5.0) }
  line(pen, timber, 2.2, [hips.plus(at(-2.0, 5.0)), hips, hips.plus(at(2.0, 5.0))])
  line(pen, coat, 2.2, [
    chest.plus(at(-hand.x, hand.y + 2.0 * beat)),
    chest,
    chest.plus(at(hand.x, hand.y - 2.0 * beat)),
  ])
  line(pen, coat, 7.0, [hips.plus(at(0.0, -1.0)), chest])
  oval(pen, skin, chest.plus(at(0.0, -6.0)), 3.6, 3.6)
}

pub fn paint_keep(pen: Pen, is_duke_excited: Bool, seconds: F64) {
  oval(pen, shadow, at(12.0, 4.0), 42.0, 24.0)
  paint_drum(pen, 29.0, 0.0, -58.0)
  paint_drum(pen, 34.0, -56.0, -68.0)
  oval(pen, "#e4ddcc", at(0.0, -68.0), 34.0, 20.0)
  oval(pen, "#857f78", at(0.0, -67.0), 27.0, 15.0)
  line(pen, timber, 13.0, [at(-4.0, 10.0), at(-4.0, -2.0)])
  for slit in [at(-14.0, -22.0), at(10.0, -20.0)] {
    line(pen, "#3d3a44", 4.0, [slit, slit.plus(at(0.0, -7.0))])
  }

  paint_pennant(pen, at(12.0, -72.0), seconds)
  paint_duke(pen, at(-6.0, -64.0), is_duke_excited, seconds)
  for merlon in 0..10 {
    around = Point.at_bearing(36.0 * F64(merlon) + 18.0, 1.0)
    if around.y < -0.9 { continue }
    pen.fill_style = Color(222.0, 214.0, 196.0).lit(0.92 - 0.16 * around.x).css()
    pen.fill_rect(30.0 * around.x - 4.5, 17.5 * around.y - 75.0, 9, 9)
  }
}

fn paint_drum(pen: Pen, radius: F64, bottom: F64, top: F64) {
  stone = pen.create_linear_gradient(-radius, 0, radius, 0)
  stone.add_color_stop(0, "#e4ddcc")
  stone.add_color_stop(1, if radius < 30.0 { "#7c7878" } else { "#96918a" })
  pen.begin_path()
  pen.ellipse(0, bottom, radius, 0.6 * radius, 0, 0, pi)
  pen.line_to(-radius, top)
  pen.line_to(radius, top)
  pen.fill_style = stone
  pen.fill()
}

fn paint_duke(pen: Pen, feet: Point, is_excited: Bool, seconds: F64) {
  paint_person(pen, feet, "#8c1f4b", is_excited, seconds)
  hop = if is_excited { 3.0 * (seconds * 11.0).sin().abs() } else { 0.0 }
  brow = feet.plus(at(0.0, -19.0 - hop))
  crown = [
    at(-4.0, 0.0), at(-5.0, -7.0), at(-2.0, -4.0), at(0.0, -8.0), at(2.0, -4.0), at(5.0, -7.0),
    at(4.0, 0.0),
  ]
  polygon(pen, "#ffd34d", crown.map(point => brow.plus(point)))
}

fn paint_pennant(pen: Pen, foot: Point, seconds: F64) {
  top = foot.y - 44.0
  flutter = 4.0 * (seconds * 4.0).sin()
  line(pen, timber, 2.0, [foot, at(foot.x, top)])
  pen.begin_path()
  pen.move_to(foot.x, top)
  pen.quadratic_curve_to(foot.x + 15.0, top + flutter, foot.x + 32.0, top + 7.0 - flutter)
  pen.quadratic_curve_to(foot.x + 15.0, top + 12.0 + flutter, foot.x, top + 14.0)
  fill(pen, "#b8322f")
}

// Only the part above `water_height` shows.
pub fn paint_tree(pen: Pen, size: F64, water_height: F64) {
  if water_height > 0.0 {
    oval(pen, "#ffffff70", at(0.0, -water_height), 8.0, 3.0)
    pen.begin_path()
    pen.rect(-20, -water_height, 40, -60)
    pen.clip()
  }

  pen.scale(size, size)
  oval(pen, shadow, at(6.0, 1.0), 15.0, 7.0)
  line(pen, timber, 4.0, [at(0.0, 0.0), at(0.0, -10.0)])
  for (spread, bottom, top) in [(14.0, -9.0, -32.0), (10.5, -22.0, -44.0)] {
    polygon(pen, "#3f8f5a", [at(-spread, bottom), at(0.5, bottom + 4.0), at(0.0, top)])
    polygon(pen, "#27684c", [at(spread, bottom), at(0.0, bottom + 4.0), at(0.0, top)])
  }
}
