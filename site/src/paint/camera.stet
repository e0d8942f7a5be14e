// The scene is seen from the south and above. Its units are pixels of a picture of a fixed size,
// which the canvas scales.
import browser
import ../rules/balance { Pose }
import ../rules/grid { Point }
import ../rules/island { Cottage, Island, Plot, meter }
import ../rules/reign { Reign }
import ../rules/shore { Crossing }
import ./shapes { Segment }

pub const width = 1100.0
pub const height = 800.0

const middle = Point { x: 550.0, y: 414.0 }
pub const plot_width = 33.0
pub const plot_depth = 21.5
pub const meter_height = 16.0

// Wipes a canvas and makes it `pixels` wide, and returns a pen that works in the picture's units.
pub fn clear(canvas: HTMLCanvasElement, pixels: Int) -> CanvasRenderingContext2D {
  rows = (F64(pixels) * height / width).ceil().to_int_clamped()
  if canvas.width != pixels or canvas.height != rows {
    canvas.width = pixels
    canvas.height = rows
  }

  pen = canvas.get_context("2d") else panic("this canvas is only ever used in 2D")
  pen.set_transform(F64(canvas.width) / width, 0, 0, F64(canvas.height) / height, 0, 0)
  pen.clear_rect(0, 0, width, height)
  pen.line_cap = :round
  pen.line_join = :round
  pen
}

pub fn meters(micrometers: Int) -> F64 { F64(micrometers) / F64(meter) }

// How far a step on the map, with a climb in meters, moves something in the picture.
pub fn offset(step: Point, climb: F64) -> Point {
  Point { x: step.x * plot_width, y: step.y * plot_depth - climb * meter_height }
}

pub fn project(point: Point, above_sea: F64) -> Point { middle.plus(offset(point, above_sea)) }

pub fn ground_at(plot: Plot, pose: Pose) -> Point {
  project(plot.spot.point(), meters(pose.clearance(plot)))
}

// The middle of a cottage's doorstep.
pub fn doorstep(reign: Reign, cottage: Cottage) -> Point {
  ground_at(reign.island.plots[cottage.door], reign.pose)
}

pub fn on_sea(island: Island, crossing: Crossing) -> Point { project(crossing.point(island), 0.0) }

// The waterline, as it lies in the picture.
pub fn project_shore(island: Island, pose: Pose) -> List<Segment> {
  shore.waterline(island, pose)
    .map(it => Segment { from: on_sea(island, it.from), to: on_sea(island, it.to) })
}

// Whether a door is on the island's far side, where its tag goes above the cottage.
pub fn is_far(door: Point) -> Bool { door.y < -4.0 }

// The angle by which anything that stands on the island leans to the right.
pub fn lean(pose: Pose) -> F64 { (meters(2 * pose.east) * meter_height / plot_width).atan() }
