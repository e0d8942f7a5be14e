import ./grid { spots_within }
import ./island { Island }

// Nineteen plots of flat ground, a meter above the sea. Plot 9 is the middle, and 7 is on the rim.
const plots = Island(spots_within(2), _ => 1_000_000).plots

fn pour_of(heaps: [(Size, Int)]) -> Pour {
  var coins = Hoard(plots.size)
  for (plot, heap) in heaps { coins.pour(plot, heap) }

  Pour { coins }
}

test "a pour's coins slip off a heap before the older ones do" {
  (slipping, left) = each((4, [6, 4]), (10, [0, 10]), (25, [0, 10]))
  var pour = pour_of([(9, 10)])
  pour.follow(plots, Pose {}, [Slip { from: 9, to: 10, coins: slipping }])
  expect pour.coins.heaps[9..11] == left and pour.coins.fortune() == 10
}

test "a coin slips one plot in a tick, whichever slip is made first" {
  slips = [Slip { from: 8, to: 9, coins: 5 }, Slip { from: 9, to: 10, coins: 5 }]
  var pour = pour_of([(8, 7), (9, 2)])
  pour.follow(plots, Pose {}, if each(true, false) { slips } else { slips.reversed() })
  expect pour.coins.heaps[8..11] == [2, 5, 2]
}

test "a pour's coins are lost over the rim, and under the sea" {
  var pour = pour_of([(8, 7), (10, 20)])
  pour.follow(plots, Pose {}, [Slip { from: 8, to: 7, coins: 3 }])
  expect (pour.coins.fortune(), pour.coins.lost) == (24, 3)
  pour.follow(plots, Pose { east: 500_000 }, [])
  expect (pour.coins.fortune(), pour.coins.lost, pour.coins.poured) == (4, 23, 27)
}
