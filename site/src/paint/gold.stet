// The heaps. There can be a thousand stacks of coins, so each is copied from a sheet of ready-made
// ones.
import browser
import math { pi, tau }
import ../rules/grid { Point }
import ../rules/reign { Reign }
import ./brush { Color, Pen, at, noise, oval }
import ./camera
import ./shapes { Area }

const coins_per_layer = 14.0
const layer_height = 3.0
const most_layers = 44
const shades = [0.82, 0.88, 0.94, 1.0, 1.07]

// Each stack has a cell of the sheet, and stands this far above the cell's bottom.
const cell_width = 24.0
const cell_height = 150.0
const foot = 8.0
const sheet_scale = 2.5

// Where a plot's stacks stand, from back to front.
const stands = [at(1.0, -7.0), at(-9.0, -1.0), at(9.0, 1.0), at(-1.0, 7.0)]

// A stack's outline, which takes in its ragged sides, is this wide and deep about its middle.
const half_width = 10.5
const half_depth = 6.0

// Where a stack has been painted: the middles of its foot and of its top coin.
pub type Stack { base: Point, top: Point }

pub fn area_of(stacks: [Stack]) -> Area {
  Area.spanning(stacks.flat_map(stack => [stack.base, stack.top]), half_width, half_depth)
}

pub fn Stack.trace(self, pen: Pen) {
  pen.move_to(@top.x - half_width, @top.y)
  pen.ellipse(@top.x, @top.y, half_width, half_depth, 0, pi, tau)
  pen.ellipse(@base.x, @base.y, half_width, half_depth, 0, 0, pi)
}

pub type Stacks { sheet: HTMLCanvasElement }

pub fn Stacks.new() -> Stacks {
  sheet = document.create_element("canvas")
  sheet.width = sheet_scale * cell_width * F64(most_layers)
  sheet.height = sheet_scale * cell_height * F64(shades.size)
  pen = sheet.get_context("2d") else panic("a new canvas has a 2D context")
  pen.scale(sheet_scale, sheet_scale)
  for row, light in shades {
    for column in 0..most_layers {
      base = at((F64(column) + 0.5) * cell_width, F64(row + 1) * cell_height - foot)
      paint_stack(pen, base, column + 1, light)
    }
  }

  Stacks { sheet }
}

fn paint_stack(pen: Pen, base: Point, layers: Int, light: F64) {
  oval(pen, "rgba(60, 40, 0, 0.3)", base.plus(at(1.0, 1.0)), 10.5, 6.5)
  var top = base
  for layer in 0..layers {
    top = base.plus(at(2.4 * noise(layer) - 1.2, -layer_height * F64(layer + 1)))
    oval(pen, shaded(Color(176.0, 112.0, 20.0), light), top.plus(at(0.0, 2.6)), 9.0, 5.6)
    oval(pen, shaded(Color(232.0, 168.0, 40.0), light), top.plus(at(0.0, 1.7)), 9.0, 5.6)
  }

  oval(pen, shaded(Color(255.0, 226.0, 118.0), light), top, 9.0, 5.6)
  oval(pen, shaded(Color(248.0, 198.0, 62.0), light), top.plus(at(0.3, 0.2)), 6.4, 3.8)
}

// Gold turns toward orange in the shade, where plain darkening would turn it olive.
fn shaded(color: Color, light: F64) -> Text {
  Color { ..color.lit(light), red: color.red * light.sqrt() }.css()
}

pub fn Stacks.paint_heap(self, pen: Pen, ground: Point, plot: Int, heaps: [Int]) -> List<Stack> {
  // Each stack has a layer for every 14 coins in its heap, give or take two, up to 44 layers.
  // The prover can't follow the sine in `noise`, so this takes its range for granted.
  claim before Stacks.copy_stack(_, _, _, column, _) {
    (column + 1 - min(heaps[plot] / 14, 44)).abs() <= 2
      or any noise returned share { not (0.0 <= share <= 1.0) }
  }

  claim heaps[plot] <= 0 or Stacks.copy_stack called

  coins = heaps[plot]

  // A heap is brighter where it's tall, and where it slopes toward the sun in the west.
  sunward = (heaps.get(plot + 1) else 0) - (heaps.get(plot - 1) else 0)
  brightness = 2.0 + F64(coins) / 200.0 + F64(sunward) / 90.0
  var painted = List<Stack>()
  for i, stand in stands {
    // A few coins make only one stack.
    if coins <= 8 * i { break }
    seed = 4 * plot + i
    height = F64(coins) / coins_per_layer + 2.4 * noise(seed) - 0.7
    column = height.to_int_clamped(low: 1, high: most_layers) - 1
    base = ground.plus(stand).plus(at(6.0 * noise(-seed) - 3.0, 0.0))
    row = (brightness + noise(seed + 1)).to_int_clamped(low: 0, high: shades.size - 1)
    @copy_stack(pen, base, column, row)
    painted.push(Stack { base, top: base.plus(at(0.0, -layer_height * F64(column + 1))) })
  }

  painted
}

fn Stacks.copy_stack(self, pen: Pen, base: Point, column: Int, row: Int) {
  tall = F64(column + 1) * layer_height + 2.0 * foot
  from = at(F64(column) * cell_width, F64(row + 1) * cell_height - tall).times(sheet_scale)
  size = at(cell_width, tall).times(sheet_scale)
  to = base.plus(at(-cell_width / 2.0, foot - tall))
  pen.draw_image(@sheet, from.x, from.y, size.x, size.y, to.x, to.y, cell_width, tall)
}

// A coin in the air, turned by `spin` radians.
pub fn paint_coin(pen: Pen, place: Point, spin: F64) {
  face = spin.cos()
  oval(pen, "#b07014", place.plus(at(0.0, 1.2)), 5.5, 1.0 + 4.0 * face.abs())
  oval(pen, if face > 0.0 { "#ffe58a" } else { "#f5bd35" }, place, 5.5, 1.0 + 4.0 * face.abs())
}

// Where the top of a plot's heap is in the picture, or the sea if that covers the plot.
pub fn top_of(reign: Reign, plot: Size) -> Point {
  above_sea = camera.meters(max(0, reign.pose.clearance(reign.island.plots[plot])))
  height = F64(reign.hoard.heaps[plot]) / coins_per_layer * layer_height
  camera.project(reign.island.point(plot), above_sea).plus(at(0.0, -height))
}

// The top of whatever is at a point, be it gold, ground or sea. It's blended from the nearby plots,
// so that a mark glides over it.
pub fn surface_at(reign: Reign, point: Point) -> Point {
  var lift = 0.0, weights = 0.0
  for i, plot in reign.island.plots {
    weight = 1.3 - plot.spot.point().distance_to(point)
    if weight <= 0.0 { continue }
    lift += weight * (top_of(reign, i).y - camera.project(plot.spot.point(), 0.0).y)
    weights += weight
  }

  camera.project(point, 0.0).plus(at(0.0, lift / weights))
}

// Each heap catches the sun now and then.
pub fn paint_glint(pen: Pen, reign: Reign, plot: Size, seconds: F64) {
  size = 9.0 - 30.0 * ((seconds + 16.0 * noise(plot)).floor_mod(16.0) - 0.3).abs()
  if size <= 0.0 { return }
  top = top_of(reign, plot)
  oval(pen, "#fffdf0", top, size, 0.14 * size)
  oval(pen, "#fffdf0", top, 0.14 * size, size)
}
