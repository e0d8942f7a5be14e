// Each year's gamble: load the lowest cottager's side of the island, and win a balloon for it.
import ./balance { Pose, above_sea }
import ./grid { Spot }
import ./island { Cottage, Island, Plot }

// `coins_at_start` is how many lay in the cottage's field as the year began.
pub data Bargain { cottage: Cottage, price: Int, coins_at_start: Int }

// Four times the dot product of two spots. A column is half a plot, and a row is √3 columns.
spec fn dot(a: Spot, b: Spot) -> Int { a.column * b.column + 3 * a.row * b.row }

// The cosine of 30 degrees is the square root of 3/4.
spec fn is_within_30_degrees(a: Spot, b: Spot) -> Bool {
  dot(a, b) >= 0 and 4 * dot(a, b) * dot(a, b) >= 3 * dot(a, a) * dot(b, b)
}

// This keeps to whole numbers, since some plots lie exactly on a field's edge.
fn is_in_field(spot: Spot, door: Spot) -> Bool {
  claim result == is_within_30_degrees(spot, door)

  along = spot.column * door.column + 3 * spot.row * door.row
  across = spot.column * door.row - spot.row * door.column

  // This is Pythagoras, in columns and rows.
  prove dot(spot, spot) * dot(door, door) == along * along + 3 * across * across
  proof squares_keep_order(along, across)
  3 * across.abs() <= along
}

proof fn squares_keep_order(along: Int, across: Int) {
  claim (3 * across.abs() <= along) == (along >= 0 and along * along >= 9 * across * across)
}

pub spec fn field_coins(plots: [Plot], heaps: [Int], door: Int) -> Int {
  range_list(0, heaps.size).sum(i => {
    if is_within_30_degrees(plots[i].spot, plots[door].spot) { heaps[i] } else { 0 }
  })
}

pub fn count_field(plots: [Plot], heaps: [Int], door: Size) -> Int {
  require heaps.size == plots.size and door < plots.size
  claim result == field_coins(plots, heaps, door)

  var coins = 0
  for i, heap in heaps {
    if is_in_field(plots[i].spot, plots[door].spot) { coins += heap }
  }

  coins
}

// Whether this is the cottage with the lowest door, and the first of them in a tie.
pub spec fn is_lowest(island: Island, pose: Pose, cottage: Cottage) -> Bool {
  height = above_sea(pose, island.plots[cottage.door])
  any first in 0..island.cottages.size {
    identical(island.cottages[first], cottage) and every i, other in island.cottages {
      other_height = above_sea(pose, island.plots[other.door])
      if i < first { height < other_height } else { height <= other_height }
    }
  }
}

// The bargain that's offered as a year begins.
pub fn offer(island: Island, pose: Pose, heaps: [Int], deposit: Int) -> Bargain? {
  require heaps.size == island.plots.size
  claim (result is none) == island.cottages.is_empty()
  claim if result is some(bargain) {
    is_lowest(island, pose, bargain.cottage)
      and bargain.price == 3 * deposit / 10
      and bargain.coins_at_start == field_coins(island.plots, heaps, bargain.cottage.door)
  }

  cottage = try island.cottages.min_by(cottage => pose.clearance(island.plots[cottage.door]))
  coins_at_start = count_field(island.plots, heaps, cottage.door)
  Bargain { cottage, price: 3 * deposit / 10, coins_at_start }
}

// This is below zero if the field has lost more coins than it has gained.
pub fn Bargain.gain(self, plots: [Plot], heaps: [Int]) -> Int {
  claim result == field_coins(plots, heaps, @cottage.door) - @coins_at_start

  count_field(plots, heaps, @cottage.door) - @coins_at_start
}
