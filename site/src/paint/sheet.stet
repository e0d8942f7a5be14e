// The parchment that the final map is drawn on.
import browser
import ../rules/grid { Point }
import ./brush { Pen, at, line, placed, polygon }
import ./shapes { Area }

pub const size = 800.0
pub const paper = "#f7ecd0"
pub const ink = "#432914"

const compass = at(712.0, 108.0)

// What the compass and its letter take up.
pub const compass_area = Area.around(compass.plus(at(0.0, -12.0)), 96.0, 120.0)

pub fn paint(pen: Pen) {
  age = pen.create_radial_gradient(400, 400, 300, 400, 400, 600)
  age.add_color_stop(0, paper)
  age.add_color_stop(1, "#e2c994")
  pen.fill_style = age
  pen.fill_rect(0, 0, size, size)

  for point in 0..32 {
    line(pen, "#43291416", 1.0, [
      compass,
      compass.plus(Point.at_bearing(11.25 * F64(point), 1100.0)),
    ])
  }

  paint_border(pen, 14.0, 3.0)
  paint_border(pen, 20.0, 1.0)
  paint_compass(pen)
}

fn paint_border(pen: Pen, inset: F64, width: F64) {
  pen.stroke_style = ink
  pen.line_width = width
  pen.stroke_rect(inset, inset, size - 2.0 * inset, size - 2.0 * inset)
}

fn paint_compass(pen: Pen) {
  // The four long points come last, so that they lie on top.
  for eighth in [1, 3, 5, 7, 0, 2, 4, 6] {
    tip = at(0.0, if eighth % 2 == 0 { -46.0 } else { -28.0 })
    placed(pen, compass, (45.0 * F64(eighth)).to_radians(), () => {
      polygon(pen, ink, [at(0.0, 0.0), at(7.0, -7.0), tip])
      polygon(pen, "#c9953a", [at(0.0, 0.0), at(-7.0, -7.0), tip])
    })
  }

  write(pen, "N", compass.plus(at(0.0, -58.0)), "bold 18px")
}

fn set_font(pen: Pen, style: Str) {
  pen.font = "{style} 'Iowan Old Style', 'Palatino Linotype', Palatino, Georgia, serif"
}

pub fn width_of(pen: Pen, text: Str, style: Str) -> F64 {
  set_font(pen, style)
  pen.measure_text(text).width
}

pub fn write(
  pen: Pen,
  text: Str,
  place: Point,
  style: Str,
  color: Str = ink,
  align: CanvasTextAlign = :center,
  max_width: F64? = none,
) {
  set_font(pen, style)
  pen.text_align = align
  pen.text_baseline = :middle

  // A halo keeps the words clear of the lines that they cross.
  pen.stroke_style = "#f7ecd0d0"
  pen.line_width = 5
  pen.line_join = :round
  pen.stroke_text(text, place.x, place.y, max_width: max_width)
  pen.fill_style = color
  pen.fill_text(text, place.x, place.y, max_width: max_width)
}
