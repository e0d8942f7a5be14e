// The duke's balloon, the chute that hangs from it, and the mark that it points at.
import browser
import math { tau }
import ../rules/chute
import ../rules/grid { Point }
import ../rules/reign { Reign }
import ./brush { Pen, at, fill, line, noise, oval, placed, polygon, stroke }
import ./camera
import ./gold { surface_at }

const spout_meters = 8.2
const least_drop = 44.0

// `steps` is how far the chute has flown, which may be between two ticks.
pub fn paint(pen: Pen, reign: Reign, steps: F64, is_pouring: Bool, seconds: F64) {
  // The balloon makes off at the first wet door, so that it can't hide it.
  if reign.phase == :ended { return }

  aim = chute.aim(steps)
  mark = surface_at(reign, aim)

  // The balloon climbs to clear a tall heap.
  spout = at(mark.x, min(camera.project(aim, spout_meters).y, mark.y - least_drop))
  for dot in 2..16 {
    ahead = surface_at(reign, chute.aim(steps + 17.0 * F64(dot)))
    size = 1.1 - F64(dot) / 20.0
    oval(pen, "#a32c2c", ahead, 5.0 * size, 3.8 * size)
    stroke(pen, "#fff", 1.4 * size)
  }

  paint_mark(pen, spout, mark)
  if is_pouring { paint_stream(pen, spout, mark, seconds) }
  placed(pen, spout, 0.04 * (seconds * 1.3).sin(), () => {
    paint_hopper(pen)
    paint_envelope(pen)
  })
}

fn paint_mark(pen: Pen, spout: Point, mark: Point) {
  beam = [spout, mark.plus(at(-17.0, 0.0)), mark.plus(at(17.0, 0.0))]
  polygon(pen, "rgba(255, 250, 210, 0.22)", beam)
  oval(pen, "rgba(163, 44, 44, 0.55)", mark, 17.0, 11.0)
  stroke(pen, "#7a1f24", 5.0)
  stroke(pen, "#fff", 2.5)
}

fn paint_stream(pen: Pen, spout: Point, mark: Point, seconds: F64) {
  for coin in 0..20 {
    fallen = (seconds * 3.2 + F64(coin) / 20.0).floor_mod(1.0)
    scatter = at((noise(coin) - 0.5) * (5.0 + 24.0 * fallen), 0.0)
    place = spout.toward(mark, fallen * (0.5 + 0.5 * fallen)).plus(scatter)
    gold.paint_coin(pen, place, tau * noise(coin + 40) + 14.0 * seconds)
  }
}

fn paint_hopper(pen: Pen) {
  for side in [-1.0, 1.0] {
    line(pen, "#4a3020", 1.2, [at(19.0 * side, -33.0), at(9.0 * side, -56.0)])
  }

  left = [at(0.0, 2.0), at(-6.0, 0.0), at(-5.0, -14.0), at(-20.0, -32.0), at(0.0, -32.0)]
  polygon(pen, "#b9763a", left)
  polygon(pen, "#8a5226", left.map(point => at(-point.x, point.y)))
  oval(pen, "#ffd95e", at(0.0, -33.0), 20.0, 8.0)
  stroke(pen, "#6b3d1c", 2.5)
  line(pen, "#6b3d1c", 3.0, [at(-6.0, 0.0), at(0.0, 2.0), at(6.0, 0.0)])
}

fn paint_envelope(pen: Pen) {
  // Each stripe is a narrower balloon, painted over the last.
  for (width, color) in [(1.0, "#b8322f"), (0.82, "#fbeed2"), (0.54, "#c93d36"), (0.2, "#fff6e0")] {
    trace_envelope(pen, width)
    fill(pen, color)
  }

  shade = pen.create_linear_gradient(-10, -110, 40, -80)
  shade.add_color_stop(0, "rgba(50, 10, 40, 0)")
  shade.add_color_stop(1, "rgba(50, 10, 40, 0.4)")
  trace_envelope(pen, 1.0)
  pen.fill_style = shade
  pen.fill()
  line(pen, "#6b3d1c", 3.0, [at(-9.0, -54.0), at(9.0, -54.0)])
}

fn trace_envelope(pen: Pen, width: F64) {
  pen.begin_path()
  pen.move_to(-9.0 * width, -54)
  pen.bezier_curve_to(-56.0 * width, -88, -42.0 * width, -134, 0, -134)
  pen.bezier_curve_to(42.0 * width, -134, 56.0 * width, -88, 9.0 * width, -54)
}
