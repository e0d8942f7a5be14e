import ./grid { Point, spots_within }
import ./island { Island, meter }

// Pours coins in the middle, and lets them slide until they stop.
fn heap_up(island: Island, pose: Pose, coins: Int) -> Hoard {
  var hoard = Hoard(island.plots.size)
  hoard.pour(island.open_plot_near(Point { x: 0.0, y: 0.0 }), coins)
  while not slide(island.plots, pose, edit hoard).is_empty() {
    _ = wash(island.plots, pose, edit hoard)
  }

  hoard
}

fn coins_where(island: Island, hoard: Hoard, is_counted: fn(Plot) -> Bool) -> Int {
  var coins = 0
  for i, plot in island.plots {
    if is_counted(plot) { coins += hoard.heaps[i] }
  }

  coins
}

test "a low heap stays put, and a tall one spreads" {
  flat = Island(spots_within(5), _ => meter)
  expect heap_up(flat, Pose {}, 85).heaps.count(heap => heap > 0) == 1
  expect heap_up(flat, Pose {}, 86).heaps.count(heap => heap > 0) == 2
  expect heap_up(flat, Pose {}, 400).heaps.count(heap => heap > 0) == 7
}

test "coins run down a slope, and down a tilt just the same" {
  slope = Island(spots_within(9), spot => 9 * meter - spot.column * 21 * centimeter)
  hoard = heap_up(slope, Pose {}, 400)
  uphill = coins_where(slope, hoard, plot => plot.spot.column < 0)
  expect coins_where(slope, hoard, plot => plot.spot.column > 0) > 5 * uphill

  flat = Island(spots_within(9), _ => 9 * meter)
  expect heap_up(flat, Pose { east: 21 * centimeter }, 400) == hoard
}

test "heaps that slip into one pit in the same tick don't see each other's coins" {
  pit = Island(spots_within(1), spot => if spot.point().length() < 0.5 { meter } else { 2 * meter })
  var hoard = Hoard(7)
  hoard.pour(2, 25)
  hoard.pour(4, 25)
  expect slide(pit.plots, Pose {}, edit hoard)
    == [Slip { from: 2, to: 3, coins: 10 }, Slip { from: 4, to: 3, coins: 10 }]
  expect hoard.heaps == [0, 0, 15, 20, 15, 0, 0]
}

test "every slide stops, and buries no doorstep" (tens: u8) {
  var island = Island(spots_within(4), _ => meter)
  island.add_cottage("Baker", Point { x: 1.0, y: 0.0 }, 270.0)
  hoard = heap_up(island, Pose {}, 10 * Int(tens))
  expect coins_where(island, hoard, plot => plot.is_built_on) == 0
}

test "what slides over the rim is lost" {
  hoard = heap_up(Island(spots_within(1), _ => meter), Pose {}, 100)
  expect (hoard.fortune(), hoard.lost) == (85, 15)
}

test "a heap is lost when the sea comes level with its ground" {
  plots = Island(spots_within(1), _ => meter).plots
  var hoard = Hoard(7)
  hoard.pour(3, 40)
  expect wash(plots, Pose { depth: meter - 1 }, edit hoard).is_empty()
  expect wash(plots, Pose { depth: meter }, edit hoard) == [Loss { plot: 3, coins: 40 }]
}
