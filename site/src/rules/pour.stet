// One pour, whose coins are followed wherever they go so that they can be taken back.
import ./balance { Pose }
import ./hoard { Hoard }
import ./island { Plot }
import ./slides { Slip }

// `coins` accounts for this pour's alone: how many it let out, where they lie, and how many the sea
// has taken. It ran for `ticks`, and `ticks_since` have passed since its last.
pub data Pour { coins: Hoard, ticks: Int = 0, ticks_since: Int = 0, has_won: Bool = false }

// Moves the pour's coins as the island's have just moved. They count as the top of each heap, so
// they're the first to slip off it.
pub fn Pour.follow(edit self, plots: [Plot], pose: Pose, slips: [Slip]) {
  // The shares are worked out first, so that no coin slips twice in a tick.
  shares = slips.map(slip => Slip { ..slip, coins: min(slip.coins, @coins.heaps[slip.from]) })
  for share in shares { @coins.shift(share.from, share.to, share.coins) }

  _ = slides.wash(plots, pose, edit @coins)
}
