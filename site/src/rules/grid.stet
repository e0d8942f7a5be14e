// The island is laid out as a honeycomb of plots, with its middle at the origin.

const row_spacing = 0.75.sqrt()

// A place on the map, measured in plots to the east (x) and to the south (y).
pub data Point { x: F64, y: F64 }

// Bearings are in degrees, clockwise from north.
pub fn Point.at_bearing(bearing: F64, distance: F64) -> Point {
  angle = bearing.to_radians()
  Point { x: distance * angle.sin(), y: -distance * angle.cos() }
}

pub fn Point.bearing(self) -> F64 { @x.atan2(-@y).to_degrees().floor_mod(360.0) }
pub fn Point.length(self) -> F64 { (@x * @x + @y * @y).sqrt() }
pub fn Point.plus(self, other: Point) -> Point { Point { x: @x + other.x, y: @y + other.y } }
pub fn Point.minus(self, other: Point) -> Point { Point { x: @x - other.x, y: @y - other.y } }
pub fn Point.times(self, factor: F64) -> Point { Point { x: @x * factor, y: @y * factor } }
pub fn Point.distance_to(self, other: Point) -> F64 { @minus(other).length() }

pub fn Point.toward(self, other: Point, share: F64) -> Point {
  @plus(other.minus(self).times(share))
}

// The middle of a plot, in whole numbers so that the rules are exact. A column is half a plot
// wide, because each row is set half a plot along from the last.
pub data Spot { column: Int, row: Int }

pub fn Spot.point(self) -> Point { Point { x: F64(@column) / 2.0, y: F64(@row) * row_spacing } }

// Whether two spots are one plot apart.
pub spec fn are_adjacent(a: Spot, b: Spot) -> Bool {
  (columns, rows) = ((a.column - b.column).abs(), (a.row - b.row).abs())
  (columns == 2 and rows == 0) or (columns == 1 and rows == 1)
}

// The six neighbors, clockwise from the east.
pub fn Spot.neighbors(self) -> List<Spot> {
  claim result.size == 6
  claim every i in 0..6 {
    are_adjacent(self, result[i]) and are_adjacent(result[i], result[(i + 1) % 6])
  }

  steps = [(2, 0), (1, 1), (-1, 1), (-2, 0), (-1, -1), (1, -1)]
  steps.map(((east, south)) => Spot { column: @column + east, row: @row + south })
}

// Every spot within `radius` plots of the middle, a row at a time from the north.
pub fn spots_within(radius: Int) -> List<Spot> {
  var spots = List<Spot>()
  reach = 2 * radius
  for row in -reach..=reach {
    for column in -reach..=reach {
      is_inside = column * column + 3 * row * row <= reach * reach
      if is_inside and (column + row) % 2 == 0 { spots.push(Spot { column, row }) }
    }
  }

  spots
}
