// One pour, whose coins are followed wherever they go so that they can be taken back.
import ./balance { Pose }
import ./hoard { Hoard }
import ./island { Plot }
import ./slides { Slip, are_slips_of, is_safe, net_gain }

// `coins` accounts for this pour's alone: how many it let out, where they lie, and how many the sea
// has taken. It ran for `ticks`, and `ticks_since` have passed since its last.
pub data Pour { coins: Hoard, ticks: Int = 0, ticks_since: Int = 0, has_won: Bool = false }

// Counts one tick, whose coins land on `landing` if there are any. They add to the last pour if it
// ran in the tick before, and otherwise begin a new one.
pub fn count_tick(edit last: Pour?, plots: Size, landing: Size?, coins: Int) {
  if landing is not none and last?.ticks_since != 0 { last = Pour { coins: Hoard(plots) } }
  if edit last is some(pour) {
    if landing is some(plot) {
      pour.coins.pour(plot, coins)
      pour.ticks += 1
    } else {
      pour.ticks_since += 1
    }
  }
}

// Whether each heap has at least its part of the pour.
pub spec fn is_among(part: [Int], heaps: [Int]) -> Bool {
  part.size == heaps.size and every i, heap in heaps { part[i] <= heap }
}

// How many of a pour's coins these slips bring to a plot, less those that they take from it.
pub spec fn net_share(slips: [Slip], part: [Int], plot: Int) -> Int {
  slips.sum(slip => {
    share = min(slip.coins, part[slip.from])
    (if slip.to == plot { share } else { 0 }) - (if slip.from == plot { share } else { 0 })
  })
}

// Moves the pour's coins as the island's have just moved. They count as the top of each heap, so
// they're the first to slip off it.
pub fn Pour.follow(edit self, plots: [Plot], pose: Pose, slips: [Slip]) {
  require @coins.heaps.size == plots.size
  claim identical(self, Pour { ..old self, coins: @coins })
  claim @coins.poured == old @coins.poured and @coins.heaps.size == plots.size
  claim every i, plot in plots {
    before = old @coins.heaps
    @coins.heaps[i]
      == (if is_safe(plot, pose) { before[i] + net_share(slips, before, i) } else { 0 })
  }

  // The shares are worked out first, so that no coin slips twice in a tick.
  shares = slips.map(slip => Slip { ..slip, coins: min(slip.coins, @coins.heaps[slip.from]) })
  for share in shares { @coins.shift(share.from, share.to, share.coins) }

  _ = slides.wash(plots, pose, edit @coins)
}

// A slide never leaves more of a pour on a plot than the plot has coins.
pub proof fn stays_among(plots: [Plot], pose: Pose, part: [Int], heaps: [Int], slips: [Slip]) {
  require are_slips_of(plots, pose, heaps, slips) and is_among(part, heaps)
  claim every i in 0..plots.size {
    part[i] + net_share(slips, part, i) <= heaps[i] + net_gain(slips, i)
  }

  prove every i in 0..plots.size {
    part[i] + net_share(slips, part, i) <= heaps[i] + net_gain(slips, i)
  } by {
    older_coins_suffice(part, heaps, slips, i)
  }
}

// The older coins that leave a plot do so in its one slip, which is no larger than its heap.
proof fn older_coins_suffice(part: [Int], heaps: [Int], slips: [Slip], plot: Int) {
  require is_among(part, heaps) and 0 <= plot < heaps.size
  require every slip in slips { slip.from < heaps.size and slip.coins <= heaps[slip.from] }

  spec leaving = slips.count(slip => slip.from == plot)
  claim if leaving == 0 { net_share(slips, part, plot) <= net_gain(slips, plot) }
  claim if leaving == 1 {
    part[plot] + net_share(slips, part, plot) <= heaps[plot] + net_gain(slips, plot)
  }

  if slips.size > 0 {
    older_coins_suffice(part, heaps, slips[..slips.size - 1], plot)
  }
}
