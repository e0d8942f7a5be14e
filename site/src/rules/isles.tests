test "an unladen isle has its rim under the sea and its doors well above it" {
  island = each(Isle.holm, Isle.ridge, Isle.cove).island()
  expect island.plots.all(plot => not plot.is_on_rim() or plot.ground < 0)
  expect island.cottages.all(cottage => island.plots[cottage.door].ground > meter)
}

// If the doors were all in one half, leaning away from them would keep them dry forever.
test "the cottages surround the middle" {
  island = each(Isle.holm, Isle.ridge, Isle.cove).island()
  bearings = island.cottages.map(cottage => island.point(cottage.door).bearing())
  for i, bearing in bearings {
    expect (bearings[(i + 1) % bearings.size] - bearing).floor_mod(360.0) < 135.0
  }
}

test "the facets cover each isle with no gap or overlap" {
  island = each(Isle.holm, Isle.ridge, Isle.cove).island()
  corners = island.facets.map(facet => [facet.a, facet.b, facet.c].sorted())
  expect Set.of(corners).size == corners.size

  var touching = List.filled(island.plots.size, 0)
  for corner in corners.flat_map(three => three) { touching[corner] += 1 }
  for i, plot in island.plots { expect (touching[i] == 6) != plot.is_on_rim() }
}

test "every doorstep is built on, and so is the keep" {
  island = each(Isle.holm, Isle.ridge, Isle.cove).island()
  expect island.cottages.all(cottage => island.plots[cottage.door].is_built_on)
  expect island.plots.all(plot => plot.is_built_on or plot.spot.point().length() > 1.05)
}

test "the cottages are listed clockwise from north" {
  island = each(Isle.holm, Isle.ridge, Isle.cove).island()
  bearings = island.cottages.map(cottage => island.point(cottage.door).bearing())
  expect every i in 1..bearings.size { bearings[i - 1] < bearings[i] }
}
