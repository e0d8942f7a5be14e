// These read pixels back from the scene and the map, at places that were worked out by hand.
import test_tabs { becomes_true, css, wait }
import ./readback { is_foam, is_gold, is_grass, is_water, map_at, scene_at }
import ./rules/players { in_seconds, seconds }
import ./tabs { coins, open_game, open_isle, play_on_page, pour_for, text_of }

with test_tabs

// Half a second in, the chute is 6.4 plots east and 1.9 south, over ground that's 2.6 m high.
const early_aim = (550.0 + 6.4 * 33.0, 414.0 + 1.9 * 21.5 - 2.6 * 16.0)

test "the red mark shows where the chute points" {
  tab = open_game()
  wait(250ms)
  mark = scene_at(tab, early_aim.0, early_aim.1)
  expect mark.r > mark.g + 20
}

test "gold is drawn where the chute was pointing" {
  tab = open_game()
  (x, y) = early_aim
  expect is_grass(scene_at(tab, x + 10.0, y))
  pour_for(tab, 1s)
  wait(2s)
  expect is_gold(scene_at(tab, x + 10.0, y))
  expect is_grass(scene_at(tab, 550.0, 490.0))
}

// The Fisher's door is 2.5 plots east and 11.26 south. At sea level, that's (632, 656) in the
// scene, and (452, 652) on the map.
test "the cottage floods when the drawn waterline reaches its door, and the map agrees" {
  set_time_limit(120s)
  tab = open_game()
  tab.key_down("space")
  expect becomes_true(40s, () => tab.is_visible(css(".door-lapping")))
  expect is_grass(scene_at(tab, 632.0, 659.0)) and not tab.is_visible(css(".door-flooded"))
  expect is_water(scene_at(tab, 632.0, 684.0))

  expect becomes_true(20s, () => tab.is_visible(css(".door-flooded")))
  expect text_of(tab, ".door-flooded") == "Fisher Flooded"
  expect text_of(tab, ".news") == "The sea is at the Fisher’s door!"
  expect is_foam(scene_at(tab, 632.0, 658.0))

  wait(4s)
  ink = map_at(tab, 452.0, 654.0)
  expect ink.r < 110 and ink.b < 150
  expect is_water(map_at(tab, 500.0, 665.0))
  expect is_gold(map_at(tab, 400.0, 489.0)) and is_grass(map_at(tab, 400.0, 330.0))
}

test "coins that slide into the bay are counted as lost, and are still owed" {
  tab = open_isle(:cove)
  wait(1250ms)
  pour_for(tab, 1s)
  wait(4s)

  totals = coins(tab)
  expect totals.lost > 0 and totals.fortune + totals.lost == 300 and totals.poured == 300
  expect text_of(tab, "#owed b") == (700 + totals.lost).with_commas()
}

test "the Fisher's tag turns from dark to amber to red as the door sinks" {
  set_time_limit(120s)
  (tab, holds) = (open_isle(:holm), in_seconds([(0, 100)]))
  for (from, to, danger, height) in [
    (0.0, 8.0, "safe", 94), (8.0, 8.5, "near", 85), (8.5, 14.5, "near", 43),
    (14.5, 15.0, "lapping", 36),
  ] {
    play_on_page(tab, holds, seconds(from), seconds(to))
    expect tab.texts(css(".door-{danger}")).has("Fisher {height} cm")
  }
}
