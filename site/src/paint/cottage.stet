// A cottage, painted about the middle of its doorstep.
import browser
import ../rules/grid { Point }
import ./brush { Color, Pen, at, line, oval, polygon }
import ./camera
import ./village { shadow, timber }

const stone = "#8d8678"
const glass = "#4c6f86"
const plaster = Color(250.0, 240.0, 218.0)

const roofs = [
  Color(206.0, 84.0, 62.0),
  Color(78.0, 116.0, 170.0),
  Color(216.0, 124.0, 60.0),
  Color(152.0, 98.0, 160.0),
  Color(62.0, 142.0, 144.0),
  Color(120.0, 114.0, 122.0),
]

// Plots toward the side that shows, plots back from the door, and meters up.
type Corner = (F64, F64, F64)

const door = gable(0.24, 1.2, 1.4)

// Which way a cottage is turned, and how much sun its front and its side get.
type Plan { side: Point, back: Point, front_light: F64, side_light: F64 }

fn Plan.place(self, corner: Corner) -> Point {
  (across, behind, up) = corner
  camera.offset(@side.times(across).plus(@back.times(behind)), up)
}

fn Plan.face(self, pen: Pen, color: Str, corners: [Corner]) {
  polygon(pen, color, corners.map(corner => @place(corner)))
}

fn Plan.edge(self, pen: Pen, color: Str, width: F64, corners: [Corner]) {
  line(pen, color, width, corners.map(corner => @place(corner)))
}

fn Plan.new(facing: F64) -> Plan {
  (turn, front_light, side_light) = if facing < 180.0 {
    (90.0, 0.86, 1.0)
  } else {
    (-90.0, 1.0, 0.8)
  }

  (side, back) = (Point.at_bearing(facing + turn, 1.0), Point.at_bearing(facing, -1.0))
  Plan { side, back, front_light, side_light }
}

pub fn paint(pen: Pen, number: Int, facing: F64) {
  plan = Plan(facing)
  roof = roofs[number % roofs.size]

  oval(pen, shadow, plan.place((0.0, 0.8, 0.0)).plus(at(10.0, 0.0)), 38.0, 21.0)
  paint_roof(pen, plan, roof.lit(plan.front_light), -0.95)
  paint_side(pen, plan)
  paint_front(pen, plan)
  paint_roof(pen, plan, roof.lit(plan.side_light), 0.95)
  plan.edge(pen, timber, 2.5, [(-0.95, -0.1, 1.5), (0.0, -0.1, 3.1), (0.95, -0.1, 1.5)])
  plan.edge(pen, stone, 7.0, [(0.25, 1.25, 2.8), (0.25, 1.25, 3.5)])
}

// The door and a little of the wall around it, with whatever is there showing faintly too.
pub fn paint_hidden_door(pen: Pen, facing: F64) {
  plan = Plan(facing)
  plan.face(pen, plaster.css(opacity: 0.6), gable(0.38, 1.4, 1.7))
  pen.global_alpha = 0.85
  plan.face(pen, timber, door)
  pen.global_alpha = 1.0
}

fn paint_roof(pen: Pen, plan: Plan, color: Color, eaves: F64) {
  slope = [(0.0, -0.1, 3.1), (0.0, 1.7, 3.1), (eaves, 1.7, 1.5), (eaves, -0.1, 1.5)]
  plan.face(pen, color.css(), slope)
  for down in [0.0, 0.33, 0.66, 1.0] {
    (across, up) = (eaves * down, 3.1 - 1.6 * down)
    plan.edge(pen, color.lit(0.72).css(), 1.0, [(across, -0.1, up), (across, 1.7, up)])
  }
}

fn paint_side(pen: Pen, plan: Plan) {
  plan.face(pen, plaster.lit(plan.side_light).css(), side_panel(0.0, 1.6, 0.0, 1.7))
  plan.face(pen, stone, side_panel(0.0, 1.6, 0.0, 0.25))
  plan.face(pen, glass, side_panel(0.3, 0.65, 0.6, 1.15))
  plan.face(pen, glass, side_panel(0.95, 1.3, 0.6, 1.15))
}

fn side_panel(near: F64, far: F64, bottom: F64, top: F64) -> List<Corner> {
  [(0.8, near, bottom), (0.8, far, bottom), (0.8, far, top), (0.8, near, top)]
}

fn paint_front(pen: Pen, plan: Plan) {
  plan.face(pen, plaster.lit(plan.front_light).css(), gable(0.8, 1.7, 3.0))
  plan.face(pen, stone, gable(0.8, 0.25, 0.25))
  plan.face(pen, timber, door)
  oval(pen, glass, plan.place((0.0, 0.0, 2.05)), 2.6, 3.0)
}

fn gable(half_width: F64, shoulder: F64, peak: F64) -> List<Corner> {
  (left, right) = (-half_width, half_width)
  [
    (left, 0.0, 0.0),
    (right, 0.0, 0.0),
    (right, 0.0, shoulder),
    (0.0, 0.0, peak),
    (left, 0.0, shoulder),
  ]
}
