expect spots_within(1).size == 7
expect spots_within(2).size == 19

test "each neighbor is one plot away" (column: i8, row: i8) {
  spot = Spot { column, row }
  for neighbor in spot.neighbors() {
    expect neighbor.point().distance_to(spot.point()).is_near(1.0, 0.000001)
  }
}

test "bearings run clockwise from north" {
  expect Point.at_bearing(0.0, 2.0).distance_to(Point { x: 0.0, y: -2.0 }) < 0.000001
  expect Point.at_bearing(90.0, 2.0).distance_to(Point { x: 2.0, y: 0.0 }) < 0.000001
  expect Point { x: -1.0, y: 1.0 }.bearing().is_near(225.0, 0.000001)
}
