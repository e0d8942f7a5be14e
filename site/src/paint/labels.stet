// Finds room on the map for the cottages' labels.
import ../rules/grid { Point }
import ./shapes { Area }

// A label's room goes only by its lines, so that where it goes doesn't depend on the player's
// fonts.
pub const width = 88.0
pub const line_height = 17.0

pub fn height(lines: Int) -> F64 { line_height * F64(lines) + 6.0 }

// The bearings to try from a cottage. Straight below it and straight above it come first.
const bearings = List.filled_by(36, i => 5.0 * F64(i)).flat_map(turn => [180.0 + turn, turn])

// A label's area for each cottage, as near to it as there's room. `lines` has each one's length.
pub fn lay_out(room: Area, cottages: [Area], lines: [Int], obstacles: [Area]) -> List<Area> {
  claim result.size == cottages.size
  claim every i, label in result {
    room.holds(label)
      and (every cottage in cottages { label.misses(cottage) })
      and (every obstacle in obstacles { label.misses(obstacle) })
      and (every earlier in result[..i] { label.misses(earlier) })
  }

  taken = obstacles + cottages
  var labels = List<Area>()
  for i, cottage in cottages {
    // If there's no plain place, the label's leader has to show which cottage it names.
    label = nearest_area(
      cottage,
      lines[i],
      area => fits(area, room, taken, labels) and is_plain(area, cottages, i),
    )
      else nearest_area(cottage, lines[i], area => fits(area, room, taken, labels))
      else panic("the sheet's corners have room for every label")
    labels.push(label)
  }

  labels
}

fn fits(label: Area, room: Area, taken: [Area], labels: [Area]) -> Bool {
  room.holds(label) and taken.all(it => label.misses(it)) and labels.all(it => label.misses(it))
}

// Whether every other cottage is at least twice as far from a label as its own.
fn is_plain(label: Area, cottages: [Area], own: Size) -> Bool {
  distances = cottages.map(cottage => cottage.middle().distance_to(label.middle()))
  every i, distance in distances { i == own or distance >= 2.0 * distances[own] }
}

fn nearest_area(cottage: Area, lines: Int, suits: fn(Area) -> Bool) -> Area? {
  for distance in 0..800 by 2 {
    for bearing in bearings {
      middle = cottage.middle().plus(Point.at_bearing(bearing, F64(distance)))
      area = Area.around(middle, width, height(lines))
      if suits(area) { return area }
    }
  }

  none
}

// Where a line from `outside` to the middle of a label meets its words, which are `across` wide.
pub fn entry(label: Area, across: F64, outside: Point) -> Point {
  middle = label.middle()
  out = outside.minus(middle)
  middle.toward(outside, 0.5 / max(out.x.abs() / across, out.y.abs() / (label.bottom - label.top)))
}
