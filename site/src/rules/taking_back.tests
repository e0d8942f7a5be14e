import random
import ./balance { Pose }
import ./chute
import ./isles { Isle }
import ./ledger
import ./players { Player, in_seconds, play_holds }
import ./reign { Events, Phase, Reign }

// The fortune, the coins lost, the coins poured, and this year's that came back.
fn accounts(reign: Reign) -> List<Int> {
  [reign.hoard.fortune(), reign.hoard.lost, reign.hoard.poured, reign.taken_back]
}

fn fisher(reign: Reign) -> Int { reign.margin(reign.island.cottages[2]).ceil_div(10_000) }

test "the coins go back at once, but the clock, the chute and the island don't" {
  (kept, reign) =
    (play_holds(:holm, [(0, 30)], 60), play_holds(:holm, [(0, 30)], 60, presses: [60]))
  expect accounts(kept) == [300, 0, 300, 0] and accounts(reign) == [0, 0, 0, 300]
  expect reign.hoard.heaps.max() == 0 and reign.owed() == 1000
  expect (reign.phase, reign.ticks_left, reign.chute_steps) == (Phase.collecting, 390, 360)
  expect reign.pose == kept.pose and fisher(reign) == 140
  expect fisher(play_holds(:holm, [(0, 30)], 90, presses: [60])) == 147

  later = play_holds(:holm, [(0, 30)], 360, presses: [60])
  expect fisher(later) == 149 and later.pose == (Pose {}) and later.ticks_left == 90
}

test "only the last pour comes back, even if the one before it ended a tick earlier" {
  (from, coins) = each((60, 150), (31, 150), (31, 10))
  holds = [(0, 30), (from, from + coins / 10)]
  reign = play_holds(:holm, holds, 105, presses: [90, 105])
  expect accounts(reign) == [300, 0, 300, coins] and reign.owed() == 700
  expect reign.hoard == play_holds(:holm, [(0, 30)], 105).hoard
}

test "there's one turn a year, and unused ones don't carry over" {
  expect accounts(play_holds(:holm, [(0, 30), (90, 105)], 120, presses: [60, 120]))
    == [150, 0, 150, 300]
  expect accounts(play_holds(:holm, [(0, 100), (180, 190), (200, 205)], 210, presses: [195, 210]))
    == [1075, 0, 1075, 150]
}

test "the chance lasts from letting go until 60 more ticks have passed" {
  (press, coins) = each((0, 0), (15, 0), (29, 0), (30, 300), (90, 300), (91, 0))
  expect accounts(play_holds(:holm, [(0, 30)], 100, presses: [press]))
    == [300 - coins, 0, 300 - coins, coins]
}

test "a pour of over 30 ticks can't be taken back, and nor can a short one before it" {
  ticks = each(31, 32, 45)
  expect play_holds(:holm, [(0, ticks)], 60, presses: [60]).hoard.fortune() == 10 * ticks
  expect play_holds(:holm, [(0, 2), (4, 4 + ticks)], 60, presses: [60]).hoard.fortune()
    == 20 + 10 * ticks
}

test "a press that does nothing doesn't use up the turn" {
  expect accounts(play_holds(:holm, [(5, 36), (150, 160)], 165, presses: [0, 20, 40, 140, 165]))
    == [310, 0, 310, 100]
}

test "a new year has a new turn, and its bargain's gain follows" {
  holds = [(0, 30), (60, 165), (405, 411)]
  for (presses, coins) in [([45].list(), 90), ([45, 420].list(), 0)] {
    reign = play_holds(:holm, holds, 420, presses: presses)
    expect accounts(reign) == [1000 + coins, 0, 1000 + coins, 90 - coins]
    expect reign.year == 2 and reign.owed() == 1500 - coins
    expect reign.open_bargain()?.gain(reign.island.plots, reign.hoard.heaps) == coins
  }
}

test "a hold that began in the feast counts from the new year's first tick" {
  expect accounts(play_holds(:holm, [(0, 205)], 210, presses: [210])) == [1000, 0, 1000, 450]
}

test "paying, falling overdue or winning a balloon leaves nothing to take back" {
  expect accounts(play_holds(:holm, [(0, 90), (120, 135)], 150, presses: [130, 150]))
    == [1000, 0, 1000, 0]
  expect accounts(play_holds(:holm, [(0, 30), (405, 420)], 465, presses: [450, 465]))
    == [600, 0, 600, 0]
  expect play_holds(:holm, [(0, 30), (405, 420)], 449, presses: [449]).taken_back == 150

  won = play_holds(:holm, [(0, 120), (210, 240), (390, 420)], 435, presses: [435])
  expect won.has_won() and accounts(won) == [1900, 0, 1900, 0]
}

test "a pour that comes after the year's balloon can be taken back, and the balloon stays" {
  reign = play_holds(:holm, [(0, 120), (210, 240), (390, 407), (409, 411)], 420, presses: [420])
  expect reign.has_won() and accounts(reign) == [1705, 0, 1705, 30]
}

test "a pour whose coins slide in and win after it's over can't be taken back" {
  holds = [(60, 235), (265, 325), (380, 385), (440, 550), (570, 575), (615, 655), (660, 665)]
  (before, won) = (play_holds(:ridge, holds, 666), play_holds(:ridge, holds, 667))
  expect not before.has_won() and before.can_take_back(false)
  expect won.has_won() and not won.can_take_back(false)
}

test "a balloon that older coins win doesn't spoil a pour that lies outside the field" {
  holds = [(120, 295), (315, 355), (380, 385)]
  expect not play_holds(:ridge, holds, 388).has_won()
  reign = play_holds(:ridge, holds, 389, presses: [389])
  expect reign.has_won() and reign.taken_back == 75
}

test "late in a reign, the coins that have slid come back, and those in the sea stay lost" {
  long = in_seconds([(1, 7), (8, 14), (18, 19), (21, 22), (23, 24), (26, 32), (34, 35)])
  short = in_seconds([(2, 6), (7, 9), (10, 21), (23, 30), (31, 32)])
  (isle, holds, tick, lost) =
    each((Isle.holm, long, 1080, 53), (Isle.ridge, long, 1080, 25), (Isle.cove, short, 990, 499))

  kept = play_holds(isle, holds, tick).hoard
  coins = 900 - lost
  expect accounts(play_holds(isle, holds, tick, presses: [tick]))
    == [kept.fortune() - coins, kept.lost, kept.poured - coins, coins]
}

test "a pour that the sea has had all of doesn't use up the turn" {
  holds = [
    (120, 300), (355, 405), (410, 430), (540, 660), (725, 775), (795, 800), (820, 825), (860, 865),
    (905, 1235), (1245, 1255), (1305, 1355),
  ].list() + [1400, 1410, 1420, 1430, 1440, 1450, 1460].map(from => (from, from + 5))
  expect play_holds(:cove, holds, 1479).can_take_back(false)

  var reign = play_holds(:cove, holds, 1480, presses: [1480])
  expect reign == play_holds(:cove, holds, 1480) and not reign.can_take_back(false)
  reign.tick(true)
  expect reign.can_take_back(false)
}

test "a flood ends the chance" {
  holds = in_seconds([(0, 2), (3, 4), (7, 10), (13, 15), (17, 30), (31, 34), (35, 37), (39, 40)])
  expect play_holds(:ridge, holds, 1203).can_take_back(false)
  reign = play_holds(:ridge, holds, 1204, presses: [1204])
  expect reign.phase == :ended and reign == play_holds(:ridge, holds, 1204)
}

test "the ledger leaves out the coins that came back" {
  reign = play_holds(:holm, [(0, 30), (90, 3000)], 3000, presses: [60])
  expect reign.phase == :ended and reign.year == 5 and accounts(reign) == [9232, 168, 9400, 0]
  expect reign.margin(reign.island.cottages[4]) <= 0

  entries = ledger.entries(reign.reckonings, reign.balloons)
  expect entries[0].poured == 1000
  expect entries.map(entry => entry.winner else "") == ["", "", "Miller", "Cooper", ""]
}

// A slow model of taking back. It keeps the ticks in which the player poured, and the plot of each
// single coin from the last run of them.
type Clerk {
  now: Int = 0,
  run: List<Int> = [],
  places: List<Int> = [],
  is_spoiled: Bool = false,
  years_used: List<Int> = [],
}

fn Clerk.watch(edit self, before: Reign, events: Events, after: Reign) {
  @now += 1
  if events.poured > 0 and before.phase != :overdue {
    if @run.last() != @now - 1 { self = Clerk { now: @now, years_used: @years_used } }
    @run.push(@now)
    @places.grow_by(events.poured, after.island.open_plot_near(chute.aim(F64(after.chute_steps))))
  }

  var slips = copy events.slips
  for edit place in @places {
    slip = slips.find_where(it => it.from == place and it.coins > 0) else continue
    slips[slip].coins -= 1
    place = slips[slip].to
  }

  @places.retain(place => not events.losses.any(loss => loss.plot == place))
  if after.phase is :feasting | :overdue | :ended { @is_spoiled = true }
  for won in after.balloons[before.balloons.size..] {
    for place in @places {
      apart = after.island.point(place).bearing() - after.island.point(won.cottage.door).bearing()
      if apart.abs() < 30.000001 or apart.abs() > 329.999999 { @is_spoiled = true }
    }
  }
}

fn Clerk.allows(self, year: Int, is_held: Bool) -> Bool {
  last = @run.last() else return false
  if is_held or @is_spoiled or @years_used.has(year) or @places.is_empty() { return false }
  @run.size <= 30 and @now <= last + 60
}

test "all through a reign, just the coins that a slow model says come back, and just when" {
  set_time_limit(120s)
  var reign = Reign(Isle.all[each(0..Isle.all.size)].island()), clerk = Clerk {}
  player = each(Player.tapping, Player.careful, Player.gambling)
  var dice = random.new(each(0..3)), hesitates = false
  while reign.phase != :ended {
    if dice.below(if hesitates { 12 } else { 25 }) == 0 { hesitates = not hesitates }
    is_held = player.holds(reign) and not hesitates
    is_allowed = clerk.allows(reign.year, is_held)
    expect reign.can_take_back(is_held) == is_allowed

    if dice.below(50) == 0 {
      var heaps = copy reign.hoard.heaps
      lost = reign.hoard.lost
      reign.take_back(is_held)
      if is_allowed {
        for place in clerk.places { heaps[place] -= 1 }
        clerk.years_used.push(reign.year)
        expect reign.taken_back == clerk.places.size
      }

      expect reign.hoard.heaps == heaps and reign.hoard.lost == lost
    }

    before = copy reign
    events = reign.tick(is_held)
    clerk.watch(before, events, reign)
  }

  expect not reign.can_take_back(false) and clerk.years_used.any(year => year >= 4)
}
