import ./isles { Isle }
import ./players { Player, play_holds, play_out }

fn run(edit reign: Reign, ticks: Int, is_held: Bool) {
  for _ in 0..ticks { reign.tick(is_held) }
}

test "the calendar waits for the first pour" {
  var reign = Reign(Isle.holm.island())
  run(edit reign, 1000, false)
  expect (reign.phase, reign.ticks_left, reign.hoard.poured) == (Phase.waiting, 450, 0)
}

test "the chute shuts once the deposit is in, and the next year asks for more" {
  var reign = Reign(Isle.holm.island())
  run(edit reign, 99, true)
  expect (reign.phase, reign.owed()) == (Phase.collecting, 10)
  run(edit reign, 75, true)
  expect (reign.phase, reign.hoard.poured) == (Phase.feasting, 1000)
  run(edit reign, 1, true)
  expect (reign.phase, reign.year, reign.owed()) == (Phase.collecting, 2, 1500)
  expect reign.reckonings.map(past => (past.year, past.fortune)) == [(1, 1000)]
}

test "the duke pours an overdue deposit himself" {
  var reign = Reign(Isle.holm.island())
  run(edit reign, 1, true)
  run(edit reign, 449, false)
  expect (reign.phase, reign.hoard.poured) == (Phase.overdue, 10)
  run(edit reign, 99, false)
  expect (reign.phase, reign.hoard.poured) == (Phase.feasting, 1000)
}

test "a deposit that's paid on the year's last tick isn't overdue" {
  (idle_ticks, phase) = each((350, Phase.feasting), (351, Phase.overdue))
  var reign = Reign(Isle.holm.island())
  run(edit reign, 1, true)
  run(edit reign, idle_ticks, false)
  run(edit reign, 449 - idle_ticks, true)
  expect reign.phase == phase
}

test "coins that are lost at sea have to be made good" {
  var reign = Reign(Isle.cove.island())
  while reign.hoard.lost == 0 or reign.phase != :feasting {
    reign.tick(150.0 < chute.aim(F64(reign.chute_steps)).bearing() < 180.0)
    expect reign.phase != :ended
  }

  expect reign.hoard.poured >= reign.demanded + reign.hoard.lost
}

test "every reign ends, and counterweighting beats every thoughtless way to play" {
  isle = each(Isle.holm, Isle.ridge, Isle.cove)
  careful = play_out(isle, :careful).hoard.fortune()
  for player in [Player.idle, Player.greedy, Player.tapping] {
    expect play_out(isle, player).hoard.fortune() * 5 / 4 < careful
  }
}

test "coins land on the plot under the chute" (ticks: u8) {
  var reign = Reign(Isle.holm.island())
  run(edit reign, ticks, false)
  reign.tick(true)
  expect reign.hoard.heaps.find(10) is some(plot)
    and reign.island.point(plot).distance_to(chute.aim(F64(reign.chute_steps))) < 0.6
}

test "holding the chute open on Miser's Cove always leaves the same heaps" {
  reign = players.play_out(:cove, :greedy)
  heaps = reign.hoard.heaps
  expect (reign.year, reign.hoard.fortune(), reign.hoard.lost) == (5, 9120, 910)
  expect heaps.count(coins => coins > 0) == 128 and heaps.count(coins => coins > 50) == 76

  // test/painting.py measures these three in the scene.
  expect heaps.max() == 194 and [heaps[530], heaps[283], heaps[621]] == [50, 101, 194]
}

// Who offers this year's bargain, its gain and its price.
fn terms(reign: Reign) -> (Text, Int, Int)? {
  offered = try reign.bargain
  (offered.cottage.owner, offered.gain(reign.island.plots, reign.hoard.heaps), offered.price)
}

test "the first bargain comes in year 2, and counts only that year's coins" {
  expect play_holds(:holm, [(0, 4)], 174).bargain is none
  begun = play_holds(:holm, [(0, 4)], 6 * 30)
  expect begun.year == 2 and terms(begun) == ("Fisher", 0, 450)
  expect begun.bargain?.coins_at_start == 360

  later = play_holds(:holm, [(0, 4), (7, 8)], 12 * 30)
  expect terms(later) == ("Fisher", 315, 450) and later.hoard.fortune() == 1450
}

test "coins that slide out of a field or into the bay count against its gain" {
  reign = play_holds(:cove, [(0, 5), (7, 8), (12, 13)], 17 * 30)
  expect terms(reign) == ("Pilot", 284, 450)
  expect (reign.hoard.fortune(), reign.hoard.lost) == (1558, 682)
}
