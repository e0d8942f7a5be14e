import ./grid { spots_within }

test "seven plots make six facets, and only the middle one is off the rim" {
  island = Island(spots_within(1), _ => meter)
  expect island.facets.size == 6
  expect island.facets.all(facet => [facet.a, facet.b, facet.c].has(3))
  expect island.plots.map(plot => plot.is_on_rim()) == [true, true, true, false, true, true, true]
}

test "coins aimed at a doorstep land beside it" {
  var island = Island(spots_within(5), _ => meter)
  site = Point { x: 2.0, y: 0.0 }
  island.add_cottage("Baker", site, 180.0)
  expect island.point(island.cottages[0].door) == site

  landing = island.point(island.open_plot_near(site))
  expect landing.distance_to(site).is_near(1.0, 0.000001) and landing.y > 0.0
}

test "a cottage that's sited off the island has its door just inside the rim" {
  var island = Island(spots_within(3), _ => meter)
  island.add_cottage("Hermit", Point { x: 9.0, y: 0.1 }, 180.0)
  expect island.plots[island.cottages[0].door].spot == Spot { column: 4, row: 0 }
}
