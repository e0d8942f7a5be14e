import ./rules/isles { Isle }
import ./rules/players { Victim }

expect [0, 1, 7].map(door_height) == ["Flooded", "1 cm", "7 cm"]
expect direction(Point { x: -0.1, y: -5.0 }) == "north"
expect direction(Point { x: -4.0, y: 5.0 }) == "south-west"
expect tax(1) == "A tax on hearths" and tax(12) == tax(1)
expect still_owed(1500, 1500) == "still owed of 1,500"
expect still_owed(1501, 1500) == "owed, with losses"

test "the duke's epithet goes by his fortune" {
  (least, most, name) = each(
    (0, 7_499, "Damp"),
    (7_500, 13_499, "Lopsided"),
    (13_500, 21_999, "Solvent"),
    (22_000, 29_999, "Buoyant"),
    (30_000, 34_999, "Level-Headed"),
    (35_000, 1_000_000, "Nearly Unsinkable"),
  )
  expect epithet(least) == "Duke Osric the {name}" and epithet(most) == epithet(least)
}

test "the map's caption gives the fortune, and not all that was poured or demanded" {
  reign = Victim.chandler.play_out(_ => {})
  expect (reign.hoard.poured, reign.hoard.lost, reign.demanded) == (6200, 149, 7000)
  expect map_caption(reign) == "as it lay in year 4, under 6,051 coins"
}

test "the news of coins that came back makes room for a payment, and gives way to a flood" {
  var reign = Reign(Isle.holm.island())
  reign.tick(true)
  reign.take_back(false)
  expect came_back(reign) == "10 coins came back."
  while reign.phase == :collecting { reign.tick(true) }
  expect came_back(reign) == "10 coins came back. Paid!"
  while reign.phase != :ended { reign.tick(true) }
  expect came_back(reign).starts_with("The sea is at")
}
