import ./isles { Isle }
import ./players { Player, fisher_wins, in_seconds, play_holds, play_out, seconds, three_balloons }

fn run(edit reign: Reign, ticks: Int, is_held: Bool) {
  for _ in 0..ticks { reign.tick(is_held) }
}

test "the calendar waits for the first pour" {
  var reign = Reign(Isle.holm.island())
  run(edit reign, 1000, false)
  expect (reign.phase, reign.ticks_left, reign.hoard.poured) == (Phase.waiting, 450, 0)
}

test "the chute shuts once the deposit is in, and the next year asks for more" {
  var reign = Reign(Isle.holm.island())
  run(edit reign, 99, true)
  expect (reign.phase, reign.owed()) == (Phase.collecting, 10)
  run(edit reign, 75, true)
  expect (reign.phase, reign.hoard.poured) == (Phase.feasting, 1000)
  run(edit reign, 1, true)
  expect (reign.phase, reign.year, reign.owed()) == (Phase.collecting, 2, 1500)
  expect reign.reckonings.map(past => (past.year, past.fortune)) == [(1, 1000)]
}

test "the duke pours an overdue deposit himself" {
  var reign = Reign(Isle.holm.island())
  run(edit reign, 1, true)
  run(edit reign, 449, false)
  expect (reign.phase, reign.hoard.poured) == (Phase.overdue, 10)
  run(edit reign, 99, false)
  expect (reign.phase, reign.hoard.poured) == (Phase.feasting, 1000)
}

test "a deposit that's paid on the year's last tick isn't overdue" {
  (idle_ticks, phase) = each((350, Phase.feasting), (351, Phase.overdue))
  var reign = Reign(Isle.holm.island())
  run(edit reign, 1, true)
  run(edit reign, idle_ticks, false)
  run(edit reign, 449 - idle_ticks, true)
  expect reign.phase == phase
}

test "coins that are lost at sea have to be made good" {
  var reign = Reign(Isle.cove.island())
  while reign.hoard.lost == 0 or reign.phase != :feasting {
    reign.tick(150.0 < chute.aim(F64(reign.chute_steps)).bearing() < 180.0)
    expect reign.phase != :ended
  }

  expect reign.hoard.poured >= reign.demanded + reign.hoard.lost
}

test "every reign ends, and counterweighting beats every thoughtless way to play" {
  isle = each(Isle.holm, Isle.ridge, Isle.cove)
  careful = play_out(isle, :careful).hoard.fortune()
  for player in [Player.idle, Player.greedy, Player.tapping] {
    expect play_out(isle, player).hoard.fortune() * 5 / 4 < careful
  }
}

test "coins land on the plot under the chute" (ticks: u8) {
  var reign = Reign(Isle.holm.island())
  run(edit reign, ticks, false)
  reign.tick(true)
  expect reign.hoard.heaps.find(10) is some(plot)
    and reign.island.point(plot).distance_to(chute.aim(F64(reign.chute_steps))) < 0.6
}

test "holding the chute open on Miser's Cove always leaves the same heaps" {
  reign = players.play_out(:cove, :greedy)
  heaps = reign.hoard.heaps
  expect (reign.year, reign.hoard.fortune(), reign.hoard.lost) == (5, 9120, 910)
  expect heaps.count(coins => coins > 0) == 128 and heaps.count(coins => coins > 50) == 76

  // test/painting.py measures these three in the scene.
  expect heaps.max() == 194 and [heaps[530], heaps[283], heaps[621]] == [50, 101, 194]
}

// Who offers this year's bargain, its gain and its price.
fn terms(reign: Reign) -> (Text, Int, Int)? {
  offered = try reign.bargain
  (offered.cottage.owner, offered.gain(reign.island.plots, reign.hoard.heaps), offered.price)
}

test "the first bargain comes in year 2, and counts only that year's coins" {
  expect play_holds(:holm, in_seconds([(0, 4)]), 174).bargain is none
  begun = play_holds(:holm, in_seconds([(0, 4)]), seconds(6))
  expect begun.year == 2 and terms(begun) == ("Fisher", 0, 450)
  expect begun.bargain?.coins_at_start == 360

  later = play_holds(:holm, in_seconds([(0, 4), (7, 8)]), seconds(12))
  expect terms(later) == ("Fisher", 315, 450) and later.hoard.fortune() == 1450
}

test "coins that slide out of a field or into the bay count against its gain" {
  reign = play_holds(:cove, in_seconds([(0, 5), (7, 8), (12, 13)]), seconds(17))
  expect terms(reign) == ("Pilot", 284, 450)
  expect (reign.hoard.fortune(), reign.hoard.lost) == (1558, 682)
}

// The year, the winner and the lift of each balloon.
fn wins(reign: Reign) -> List<(Int, Text, Int)> {
  reign.balloons.map(balloon => (balloon.year, balloon.cottage.owner, balloon.lift))
}

fn doors(reign: Reign) -> List<Int> {
  reign.island.cottages.map(cottage => max(0, reign.margin(cottage)).ceil_div(10_000))
}

fn totals(reign: Reign) -> (Phase, Int, Int, Int) {
  (reign.phase, reign.year, reign.hoard.fortune(), reign.hoard.lost)
}

test "a gain of exactly the price wins a balloon, which lifts its own side and lowers the other" {
  expect doors(play_holds(:holm, fisher_wins, seconds(12)))[2] == 95
  expect play_holds(:holm, fisher_wins, 406).open_bargain() is not none

  won = play_holds(:holm, fisher_wins, 407)
  expect terms(won) == ("Fisher", 450, 450) and won.open_bargain() is none
  expect wins(won) == [(2, "Fisher", 450)]

  later = play_holds(:holm, fisher_wins, seconds(19))
  expect wins(later) == wins(won) and (later.hoard.fortune(), later.owed()) == (1900, 600)
  expect later.pose.depth / 10_000 == 7 and doors(later) == [211, 176, 128, 213, 221]
}

test "the duke's own pouring wins nothing" {
  lapsed = play_holds(:ridge, in_seconds([(0, 4)]), 175 + 450)
  expect lapsed.phase == :overdue and lapsed.open_bargain() is none
  expect terms(lapsed) == ("Brewer", 0, 450)

  paid = play_holds(:ridge, in_seconds([(0, 4)]), 175 + 550)
  expect paid.phase == :feasting and terms(paid) is some((_, gain, _)) and gain > 1300

  ended = play_holds(:ridge, in_seconds([(0, 4)]), 3000)
  expect totals(ended) == (Phase.ended, 3, 4440, 0) and doors(ended)[3] == 0 and wins(ended) == []
}

test "the tick that pays the deposit can win, and a cottage can win twice" {
  (before, paid) =
    (play_holds(:ridge, three_balloons, 1199), play_holds(:ridge, three_balloons, 1200))
  expect before.phase == :collecting and wins(before) == [(4, "Brewer", 750)]
  expect paid.phase == :feasting and wins(paid) == [(4, "Brewer", 750), (5, "Brewer", 900)]

  ended = play_holds(:ridge, three_balloons, 3000)
  expect totals(ended) == (Phase.ended, 7, 14_515, 545) and ended.pose.depth / 10_000 == 56
  expect wins(ended) == wins(paid) + [(6, "Tinker", 1050)] and doors(ended) == [255, 139, 0, 98]
}

test "coins that slide in can win, but not on the tick of a flood" {
  holds = in_seconds([(0, 4), (9, 12), (13, 100)])
  expect terms(play_holds(:holm, holds, 898)) is some(("Miller", gain, 900)) and gain < 900

  ended = play_holds(:holm, holds, 899)
  expect terms(ended) is some(("Miller", last_gain, 900)) and last_gain >= 900
  expect totals(ended) == (Phase.ended, 5, 9163, 57) and doors(ended)[0] == 0
  expect wins(ended) == [(4, "Miller", 750)] and ended.open_bargain() is none
}

test "each year's bargain is from whoever is lowest then" {
  var reign = Reign(Isle.cove.island()), offers = List<Text>()
  while reign.phase != :ended {
    reign.tick(true)
    if reign.bargain is some(offered) and offers.size < reign.year - 1 {
      offers.push(offered.cottage.owner)
    }
  }

  expect offers == ["Pilot", "Potter", "Potter", "Hermit"] and wins(reign) == []
}

test "the last tick of the year's time can win, and the next one can't" {
  (ticks_left, balloons) = each((2, 1), (1, 0))
  var reign = play_holds(:holm, fisher_wins, 405)
  reign.ticks_left = ticks_left
  run(edit reign, 2, true)
  expect reign.phase == :overdue and reign.balloons.size == balloons
  expect terms(reign) == ("Fisher", 450, 450)
}

test "the island answers a balloon from the next tick" {
  var reign = play_holds(:holm, fisher_wins, 406)
  var unlifted = Reign {
    ..reign,
    bargain: reign.bargain.map(it => Bargain { ..it, coins_at_start: 9000 }),
  }

  reign.tick(true)
  unlifted.tick(true)
  expect reign.has_won() and reign.pose == unlifted.pose and reign.hoard == unlifted.hoard
  reign.tick(true)
  unlifted.tick(true)

  // A twentieth of the 22,500 micrometers that 450 coins sink it is 1,125. One island is now
  // sinking and the other rising, and each one's step is rounded up.
  expect unlifted.pose.depth - reign.pose.depth == 1126
}

// A slow model of the bargains. It measures angles with a protractor, and keeps its own clock.
type Referee {
  cottage: Cottage,
  price: Int,
  heaps: List<Int>,
  ticks: Int = 0,
  is_open: Bool = true,
}

fn Referee.new(reign: Reign) -> Referee {
  lowest = reign.island.cottages.sorted_by(cottage => {
    (reign.margin(cottage), reign.island.point(cottage.door).bearing().to_int_clamped())
  })

  Referee { cottage: lowest[0], price: 150 * (reign.year + 1), heaps: reign.hoard.heaps }
}

// Whether the tick that has just ended wins.
fn Referee.watch(edit self, reign: Reign) -> Bool {
  if not @is_open { return false }
  var gain = 0
  for plot, coins in reign.hoard.heaps {
    if coins == @heaps[plot] { continue }
    apart = reign.island.point(plot).bearing() - reign.island.point(@cottage.door).bearing()
    if apart.abs() < 30.000001 or apart.abs() > 329.999999 { gain += coins - @heaps[plot] }
  }

  @ticks += 1
  is_dry = doors(reign).all(centimeters => centimeters > 0)
  @is_open = is_dry and gain < @price and @ticks < 450 and reign.owed() > 0
  is_dry and gain >= @price
}

test "every balloon is won on the tick that a slow model says, and is kept" {
  set_time_limit(120s)
  isle = Isle.all[each(0..Isle.all.size)]
  player = each(Player.greedy, Player.tapping, Player.careful, Player.gambling)
  var reign = Reign(isle.island()), expected = List<(Int, Text, Int)>()
  var referee: Referee? = none
  run(edit reign, 36 * each(0..5), false)
  while reign.phase != :ended {
    year = reign.year
    reign.tick(player.holds(reign))
    if edit referee is some(judge) and judge.watch(reign) {
      expected.push((year, judge.cottage.owner, judge.price))
    }

    if reign.year > year { referee = Referee(reign) }
    expect wins(reign) == expected
    expect (reign.open_bargain() is not none) == (referee?.is_open else false)
  }

  expect player != :gambling or not expected.is_empty()
}
