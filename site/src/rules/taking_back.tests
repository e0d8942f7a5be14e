import ./balance { Pose }
import ./isles { Isle }
import ./ledger
import ./reign { Phase, Reign }

// Plays until `ticks` have passed. The holds and the presses of Z are counted in ticks too.
fn play(holds: [(Int, Int)], presses: [Int], ticks: Int, isle: Isle = :holm) -> Reign {
  var reign = Reign(isle.island())
  for tick in 0..=ticks {
    is_held = holds.any(((from, to)) => from <= tick < to)
    if presses.has(tick) { reign.take_back(is_held) }
    if tick < ticks { reign.tick(is_held) }
  }

  reign
}

// The fortune, the coins lost, the coins poured, and this year's that came back.
fn accounts(reign: Reign) -> List<Int> {
  [reign.hoard.fortune(), reign.hoard.lost, reign.hoard.poured, reign.taken_back]
}

fn fisher(reign: Reign) -> Int { reign.margin(reign.island.cottages[2]).ceil_div(10_000) }

test "the coins go back at once, but the clock, the chute and the island don't" {
  (kept, reign) = (play([(0, 30)], [], 60), play([(0, 30)], [60], 60))
  expect accounts(kept) == [300, 0, 300, 0] and accounts(reign) == [0, 0, 0, 300]
  expect reign.hoard.heaps.max() == 0 and reign.owed() == 1000
  expect (reign.phase, reign.ticks_left, reign.chute_steps) == (Phase.collecting, 390, 360)
  expect reign.pose == kept.pose and fisher(reign) == 140
  expect fisher(play([(0, 30)], [60], 90)) == 147

  later = play([(0, 30)], [60], 360)
  expect fisher(later) == 149 and later.pose == (Pose {}) and later.ticks_left == 90
}

test "only the last pour comes back, even if the one before it ended a tick earlier" {
  (from, coins) = each((60, 150), (31, 150), (31, 10))
  holds = [(0, 30), (from, from + coins / 10)]
  reign = play(holds, [90, 105], 105)
  expect accounts(reign) == [300, 0, 300, coins] and reign.owed() == 700
  expect reign.hoard == play([(0, 30)], [], 105).hoard
}

test "there's one turn a year, and unused ones don't carry over" {
  expect accounts(play([(0, 30), (90, 105)], [60, 120], 120)) == [150, 0, 150, 300]
  expect accounts(play([(0, 100), (180, 190), (200, 205)], [195, 210], 210)) == [1075, 0, 1075, 150]
}

test "the chance lasts from letting go until 60 more ticks have passed" {
  (press, coins) = each((0, 0), (15, 0), (29, 0), (30, 300), (90, 300), (91, 0))
  expect accounts(play([(0, 30)], [press], 100)) == [300 - coins, 0, 300 - coins, coins]
}

test "a pour of over 30 ticks can't be taken back, and nor can a short one before it" {
  ticks = each(31, 32, 45)
  expect play([(0, ticks)], [60], 60).hoard.fortune() == 10 * ticks
  expect play([(0, 2), (4, 4 + ticks)], [60], 60).hoard.fortune() == 20 + 10 * ticks
}

test "a press that does nothing doesn't use up the turn" {
  expect accounts(play([(5, 36), (150, 160)], [0, 20, 40, 140, 165], 165)) == [310, 0, 310, 100]
}

test "a new year has a new turn, and its bargain's gain follows" {
  holds = [(0, 30), (60, 165), (405, 411)]
  for (presses, coins) in [([45].list(), 90), ([45, 420].list(), 0)] {
    reign = play(holds, presses, 420)
    expect accounts(reign) == [1000 + coins, 0, 1000 + coins, 90 - coins]
    expect reign.year == 2 and reign.owed() == 1500 - coins
    expect reign.open_bargain()?.gain(reign.island.plots, reign.hoard.heaps) == coins
  }
}

test "a hold that began in the feast counts from the new year's first tick" {
  expect accounts(play([(0, 205)], [210], 210)) == [1000, 0, 1000, 450]
}

test "paying, falling overdue or winning a balloon leaves nothing to take back" {
  expect accounts(play([(0, 90), (120, 135)], [130, 150], 150)) == [1000, 0, 1000, 0]
  expect accounts(play([(0, 30), (405, 420)], [450, 465], 465)) == [600, 0, 600, 0]
  expect play([(0, 30), (405, 420)], [449], 449).taken_back == 150

  won = play([(0, 120), (210, 240), (390, 420)], [435], 435)
  expect won.has_won() and accounts(won) == [1900, 0, 1900, 0]
}

test "a pour that comes after the year's balloon can be taken back, and the balloon stays" {
  reign = play([(0, 120), (210, 240), (390, 407), (409, 411)], [420], 420)
  expect reign.has_won() and accounts(reign) == [1705, 0, 1705, 30]
}

test "the ledger leaves out the coins that came back" {
  reign = play([(0, 30), (90, 3000)], [60], 3000)
  expect reign.phase == :ended and reign.year == 5 and accounts(reign) == [9232, 168, 9400, 0]
  expect reign.margin(reign.island.cottages[4]) <= 0

  entries = ledger.entries(reign.reckonings, reign.balloons)
  expect entries[0].poured == 1000
  expect entries.map(entry => entry.winner else "") == ["", "", "Miller", "Cooper", ""]
}
