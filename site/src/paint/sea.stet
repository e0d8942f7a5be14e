// What's in the open sea. The water's own color is the page's background.
import browser
import ../rules/grid { Point }
import ./brush { Color, Pen, at, noise, oval, placed, polygon, stroke }
import ./camera { project }

// These go behind whatever has been painted already.
pub fn paint_behind(pen: Pen, seconds: F64) {
  pen.global_composite_operation = :destination_over
  for wave in 0..44 { paint_wave(pen, wave, seconds) }

  paint_whale(pen, seconds)

  // The island's shadow falls well below it, which shows that it's afloat.
  for ring in 0..4 {
    size = 1.0 - 0.06 * F64(ring)
    oval(pen, "rgba(4, 32, 60, 0.1)", project(at(0.4, 0.0), -4.6), 490.0 * size, 310.0 * size)
  }

  pen.global_composite_operation = :source_over
}

fn paint_wave(pen: Pen, wave: Int, seconds: F64) {
  swell = (seconds * 0.7 + 9.0 * noise(wave)).sin()
  x = 30.0 + noise(wave + 100) * (camera.width - 90.0) + 6.0 * swell
  y = 20.0 + noise(wave + 200) * (camera.height - 40.0)
  pen.begin_path()
  pen.move_to(x, y)
  pen.quadratic_curve_to(x + 8.0, y + 2.0, x + 14.0, y - 4.0)
  pen.quadratic_curve_to(x + 20.0, y + 2.0, x + 28.0, y)
  stroke(pen, Color(190.0, 236.0, 240.0).css(opacity: 0.18 + 0.16 * swell), 1.8)
}

// Its round takes it right under the island.
fn paint_whale(pen: Pen, seconds: F64) {
  (here, next) = (whale_place(seconds), whale_place(seconds + 0.1))
  shade = "rgba(6, 40, 70, 0.4)"
  flick = 5.0 * (seconds * 1.8).sin()
  placed(pen, here, (next.y - here.y).atan2(next.x - here.x), () => {
    pen.begin_path()
    pen.move_to(-48, flick)
    pen.bezier_curve_to(-5, -20, 44, -22, 44, 0)
    pen.bezier_curve_to(44, 22, -5, 20, -48, flick)
    brush.fill(pen, shade)
    polygon(pen, shade, [
      at(-45.0, flick),
      at(-64.0, flick - 15.0),
      at(-58.0, flick),
      at(-64.0, flick + 15.0),
    ])
  })
}

fn whale_place(seconds: F64) -> Point {
  around = Point.at_bearing(60.0 + 5.0 * seconds, 1.0)
  project(at(14.0 * around.x, 13.0 * around.x + 5.0 * around.y), 0.0)
}
