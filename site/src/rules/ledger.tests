import ./balance { Pose }
import ./players { in_seconds, play_holds }

test "each entry has only its own year's pouring and losses" {
  first = Reckoning { year: 1, fortune: 1000, lost: 30, pose: Pose { depth: 50_000 } }
  second = Reckoning { year: 2, fortune: 2500, lost: 100, pose: Pose { depth: 125_000 } }
  expect entries([first, second], []) == [
    Entry { year: 1, poured: 1030, lost: 30, fortune: 1000, centimeters_sunk: 5 },
    Entry { year: 2, poured: 1570, lost: 70, fortune: 2500, centimeters_sunk: 12 },
  ]
}

test "a balloon is entered in the year that won it, even if the flood came that year" {
  reign = play_holds(:cove, in_seconds([(0, 100)]), 3000)
  hermit = Balloon { year: 5, cottage: reign.island.cottages[5], lift: 900 }
  expect entries(reign.reckonings, [hermit]).map(entry => (entry.winner, entry.lift))
    == [(none, 0), (none, 0), (none, 0), (none, 0), (some("Hermit"), 900)]
}
