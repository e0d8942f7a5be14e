// The player's last pour: how a tick keeps track of it, and how it's taken back.
part of reign

// A pour can be taken back if it ran for no longer than this, and until this long after it.
const longest_undone_ticks = 30
const chance_ticks = 60

// The pour that a tick which lets out `poured` coins adds to or follows, unless it begins a new
// one.
spec fn carried_on(last: Pour?, poured: Int) -> Pour? {
  if last is some(pour) and (poured == 0 or pour.ticks_since == 0) { last } else { none }
}

// A pour is an unbroken run of ticks that let coins out. Paying, falling overdue or a flood leaves
// none to take back.
spec fn times_the_pour(before: Reign, after: Reign, events: Events) -> Bool {
  is_idle = events.poured == 0
  is_none = after.phase != :collecting or (before.last_pour is none and is_idle)
  pour = after.last_pour else return is_none
  was = carried_on(before.last_pour, events.poured)
  not is_none
    and pour.coins.poured == (was?.coins.poured else 0) + events.poured
    and pour.ticks == (was?.ticks else 0) + (if is_idle { 0 } else { 1 })
    and pour.ticks_since == (if is_idle { (was?.ticks_since else 0) + 1 } else { 0 })
}

// Its coins land under the chute, slip first, and are lost with the heaps that they're in.
spec fn follows_the_pours_coins(before: Reign, after: Reign, events: Events) -> Bool {
  pour = after.last_pour else return true
  lay = if carried_on(before.last_pour, events.poured) is some(was) {
    was.coins.heaps[..]
  } else {
    range_list(0, after.island.plots.size).map(_ => 0)
  }

  landed = after_landing(lay, after, events)
  every i, plot in after.island.plots {
    pour.coins.heaps[i]
      == (if is_safe(plot, after.pose) {
        landed[i] + net_share(events.slips, landed, i)
      } else {
        0
      })
  }
}

// It has won a balloon once one is won with any of its coins in the field.
spec fn marks_a_winning_pour(before: Reign, after: Reign, events: Events) -> Bool {
  pour = after.last_pour else return true
  wins_now = after.balloons.size > before.balloons.size
    and after.bargain is some(offered)
    and field_coins(after.island.plots, pour.coins.heaps, offered.cottage.door) > 0
  pour.has_won == (wins_now or (carried_on(before.last_pour, events.poured)?.has_won else false))
}

// Only a new year brings a new turn to take a pour back.
spec fn renews_the_turn_yearly(before: Reign, after: Reign) -> Bool {
  after.taken_back == (if after.year == before.year { before.taken_back } else { 0 })
}

spec fn may_take_back(reign: Reign, is_held: Bool) -> Bool {
  reign.taken_back == 0
    and not is_held
    and reign.last_pour is some(pour)
    and pour.ticks <= 30
    and pour.ticks_since <= 60
    and not pour.has_won
    and pour.coins.heaps.sum() > 0
}

// There's nothing to take back if the sea has had the whole pour.
pub fn Reign.can_take_back(self, is_held: Bool) -> Bool {
  claim result == may_take_back(self, is_held)

  pour = @last_pour else return false
  is_in_time = not is_held and pour.ticks_since <= chance_ticks
  is_undoable = pour.ticks <= longest_undone_ticks and not pour.has_won
  @taken_back == 0 and is_in_time and is_undoable and pour.coins.fortune() > 0
}

// Takes back what's left of the last pour, if that's allowed.
pub fn Reign.take_back(edit self, is_held: Bool) {
  claim if may_take_back(old self, is_held) and old @last_pour is some(pour) {
    @taken_back == pour.coins.poured - pour.coins.lost
      and @hoard.poured == old @hoard.poured - @taken_back
      and @hoard.heaps.sum() == (old @hoard.heaps).sum() - @taken_back
      and every i, heap in @hoard.heaps { heap == (old @hoard.heaps)[i] - pour.coins.heaps[i] }
  } else {
    identical(self, old self)
  }

  // The clock, the chute, the tilt, the bargain and the balloons stay as they are, as do the
  // losses.
  claim identical(self, Reign {
    ..old self,
    hoard: @hoard,
    last_pour: @last_pour,
    taken_back: @taken_back,
  })

  claim @hoard.lost == old @hoard.lost

  // Coins come back once a year at most, and never more than the pour let out.
  spec let_out = (old @last_pour)?.coins.poured else 0
  claim @hoard == old @hoard or (old @taken_back == 0 and @taken_back > 0)
  claim 0 <= old @hoard.poured - @hoard.poured <= let_out

  if @can_take_back(is_held) and @last_pour.take() is some(pour) {
    @hoard.take_back(pour.coins.heaps)
    @taken_back = pour.coins.fortune()
  }
}
