import ./rules/isles { Isle }
import ./rules/players { Victim }

expect [-5, 0, 1, 10_000, 10_001].map(centimeters_dry) == [0, 0, 1, 1, 2]
expect [0, 1, 7].map(door_height) == ["Flooded", "1 cm", "7 cm"]
expect direction(Point { x: -0.1, y: -5.0 }) == "north"
expect direction(Point { x: -4.0, y: 5.0 }) == "south-west"
expect tax(1) == "A tax on hearths" and tax(12) == tax(1)
expect still_owed(1500, 1500) == "still owed of 1,500"
expect still_owed(1501, 1500) == "owed, with losses"

test "the map's caption gives the fortune, and not all that was poured or demanded" {
  reign = Victim.chandler.play_out(_ => {})
  expect (reign.hoard.poured, reign.hoard.lost, reign.demanded) == (6200, 149, 7000)
  expect map_caption(reign) == "as it lay in year 4, under 6,051 coins"
}

test "the news of coins that came back makes room for a payment, and gives way to a flood" {
  var reign = Reign(Isle.holm.island())
  reign.tick(true)
  reign.take_back(false)
  expect came_back(reign) == "10 coins came back."
  while reign.phase == :collecting { reign.tick(true) }
  expect came_back(reign) == "10 coins came back. Paid!"
  while reign.phase != :ended { reign.tick(true) }
  expect came_back(reign).starts_with("The sea is at")
}
