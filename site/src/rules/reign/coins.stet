// The coins in one tick: how many come down the chute, and where they end up.
part of reign

// A year's deposit takes this many ticks to pour, so a larger one also comes out faster.
const pouring_ticks = 100

// Nobody but the player pours until a deposit is overdue, and nobody pours during a feast. An open
// chute lets out a hundredth of the year's deposit.
spec fn pours_at_the_years_rate(before: Reign, is_held: Bool, events: Events) -> Bool {
  is_open = before.phase == :overdue or (is_held and before.phase is :waiting | :collecting)
  100 * events.poured == (if is_open { deposit(before.year) } else { 0 })
}

spec fn with_coins(heaps: [Int], plot: Int, coins: Int) -> [Int] {
  range_list(0, heaps.size).map(i => heaps[i] + (if i == plot { coins } else { 0 }))
}

// These heaps, once the tick's coins have landed on the open plot that's nearest the chute's aim.
spec fn after_landing(heaps: [Int], after: Reign, events: Events) -> [Int] {
  if events.poured == 0 { return heaps }
  with_coins(heaps, after.island.open_plot_near(chute.aim(F64(after.chute_steps))), events.poured)
}

// The coins land under the chute, then the heaps slide, and then the sea takes its share.
spec fn lands_slides_and_washes(before: Reign, after: Reign, events: Events) -> Bool {
  if before.phase == :ended { return true }
  landed = after_landing(before.hoard.heaps, after, events)
  are_slips_of(after.island.plots, after.pose, landed, events.slips)
    and every i, plot in after.island.plots {
      after.hoard.heaps[i]
        == (if is_safe(plot, after.pose) { landed[i] + net_gain(events.slips, i) } else { 0 })
    }
}

// Nothing is poured or lost but what the page is told of.
spec fn counts_every_coin(before: Reign, after: Reign, events: Events) -> Bool {
  after.hoard.poured == before.hoard.poured + events.poured
    and after.hoard.lost == before.hoard.lost + events.losses.sum(loss => loss.coins)
}

// How many coins come down the chute in a tick.
pub fn Reign.flow(self, is_held: Bool) -> Int {
  is_open = @phase == :overdue or (@phase == :collecting and is_held)
  if is_open { deposit_for(@year) / pouring_ticks } else { 0 }
}
