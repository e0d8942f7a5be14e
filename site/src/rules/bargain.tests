import ./grid { Point, spots_within }
import ./island { meter }
import ./isles { Isle }

test "a field reaches 30 degrees to each side of its door, however far out" {
  island = Isle.all[each(0..Isle.all.size)].island()
  for cottage in island.cottages {
    door = island.plots[cottage.door].spot
    for plot in island.plots.filter(plot => not plot.is_built_on) {
      apart = (plot.spot.point().bearing() - door.point().bearing() + 180.0).floor_mod(360.0)
      expect is_in_field(plot.spot, door) == ((apart - 180.0).abs() < 30.000001)
    }
  }
}

test "both of a field's edges are in it, and the far side of the keep isn't" {
  door = Spot { column: 20, row: 0 }
  spots = [(3, 1), (30, -10), (29, 10), (29, -10), (-20, 0)]
  expect spots.map(((column, row)) => is_in_field(Spot { column, row }, door))
    == [true, true, false, false, false]
}

// A flat island, with doors to the east and to the west.
fn two_doors() -> Island {
  var island = Island(spots_within(6), _ => meter)
  island.add_cottage("Baker", Point { x: 4.0, y: 0.0 }, 180.0)
  island.add_cottage("Weaver", Point { x: -4.0, y: 0.0 }, 180.0)
  island
}

test "the lowest door offers, by however little, and a tie goes to the first clockwise" {
  (east, owner) = each((1, "Baker"), (0, "Baker"), (-1, "Weaver"))
  island = two_doors()
  offered = offer(island, Pose { depth: 500, east }, List.filled(island.plots.size, 0), 1500)
  expect offered is some(bargain) and bargain.cottage.owner == owner and bargain.price == 450
}

test "the gain leaves out old coins and those outside the field, and can fall below zero" {
  island = two_doors()
  inside = island.open_plot_near(Point { x: 2.0, y: 0.0 })
  outside = island.open_plot_near(Point { x: 1.0, y: 2.0 })
  var heaps = List.filled(island.plots.size, 0)
  heaps[inside] = 100
  bargain = offer(island, Pose {}, heaps, 1500) else panic("there are cottages")
  expect bargain.gain(island.plots, heaps) == 0
  (heaps[inside], heaps[outside]) = (130, 500)
  expect bargain.gain(island.plots, heaps) == 30
  heaps[inside] = 20
  expect bargain.gain(island.plots, heaps) == -80
}
