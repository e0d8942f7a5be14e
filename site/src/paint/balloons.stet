// Each `Balloon` that a cottager has won. They're small, plain and violet, and have a string where
// the duke's has a hopper.
import browser
import ../rules/grid { Point }
import ../rules/island { Cottage }
import ../rules/reign { Reign }
import ./brush { Pen, at, line, oval, polygon, stroke }
import ./camera
import ./field { violet }

pub fn paint(pen: Pen, reign: Reign, seconds: F64) {
  for cottage in reign.island.cottages {
    tied = knot(reign, cottage)
    middles = places(reign, cottage).map(place => {
      place.plus(at(0.0, 2.0 * (1.7 * seconds + place.x / 20.0).sin()))
    })

    for middle in middles {
      line(pen, "#fff8e6", 1.6, [tied, middle.plus(at(0.0, 19.0))])
    }

    for middle in middles.reversed() { paint_balloon(pen, middle) }
  }
}

// Where a cottage's balloons float, in rows of three. They rise over its roof, unless its tag is
// there. Then they're on its inland side, where no panel reaches.
pub fn places(reign: Reign, cottage: Cottage) -> List<Point> {
  door = reign.island.point(cottage.door)
  step = camera.doorstep(reign, cottage)
  inland = inland_of(door)
  List.filled_by(reign.balloons_on(cottage).size, i => {
    (row, side) = (F64(i / 3), [0.0, 1.0, -1.0][i % 3])
    place = if camera.is_far(door) {
      at(inland * (86.0 + 28.0 * row + 14.0 * side.abs()), -62.0 + 27.0 * side)
    } else {
      at(inland * 10.0 + 28.0 * side, -108.0 - 30.0 * row + 12.0 * side.abs())
    }

    step.plus(place)
  })
}

fn inland_of(door: Point) -> F64 {
  if door.x < 0.0 { 1.0 } else { -1.0 }
}

// The strings are tied to the roof, or to the foot of a far cottage's back wall.
fn knot(reign: Reign, cottage: Cottage) -> Point {
  door = reign.island.point(cottage.door)
  step = camera.doorstep(reign, cottage)
  roof = camera.offset(Point.at_bearing(cottage.facing, -0.8), 3.1)
  step.plus(if camera.is_far(door) { at(46.0 * inland_of(door), -14.0) } else { roof })
}

fn paint_balloon(pen: Pen, middle: Point) {
  polygon(pen, violet, [at(0.0, 13.0), at(-4.0, 21.0), at(4.0, 21.0)].map(it => middle.plus(it)))
  oval(pen, violet, middle, 14.0, 16.0)
  stroke(pen, "#fff", 2.2)
  oval(pen, "#d9b3ff", middle.plus(at(-5.5, -7.0)), 3.0, 4.0)
}
