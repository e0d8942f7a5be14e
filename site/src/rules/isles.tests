test "an unladen isle has its rim under the sea and its doors well above it" {
  island = each(Isle.holm, Isle.ridge, Isle.cove).island()
  expect island.plots.all(plot => not plot.is_on_rim() or plot.ground < 0)
  expect island.cottages.all(cottage => island.plots[cottage.door].ground > meter)
}

// If the doors were all in one half, leaning away from them would keep them dry forever.
test "the cottages surround the middle" {
  island = each(Isle.holm, Isle.ridge, Isle.cove).island()
  bearings = island.cottages.map(cottage => island.point(cottage.door).bearing())
  for i, bearing in bearings {
    expect (bearings[(i + 1) % bearings.size] - bearing).floor_mod(360.0) < 135.0
  }
}
