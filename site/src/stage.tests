// These read pixels back from the scene and the map, at places that were worked out by hand.
import test_tabs { BrowserTab, TestColor, becomes_true, css, wait }
import ./tabs { accounts, open_game, pour_for, text_of }

with test_tabs

fn scene_at(tab: BrowserTab, x: F64, y: F64) -> TestColor { tab.color_at(css("#scene"), x, y) }

// The map is 800 units across, and 768 pixels in this window.
fn map_at(tab: BrowserTab, x: F64, y: F64) -> TestColor {
  tab.color_at(css("#map"), 0.96 * x, 0.96 * y)
}

fn is_grass(color: TestColor) -> Bool {
  color.a == 255 and color.g > color.r and color.g > color.b + 30
}

fn is_gold(color: TestColor) -> Bool { color.r > color.g and color.r > color.b + 100 }
fn is_foam(color: TestColor) -> Bool { color.a == 255 and min(color.r, color.b) > 220 }
fn is_water(color: TestColor) -> Bool { color.b > color.r + 15 }

// Half a second in, the chute is 6.4 plots east and 1.9 south, over ground that's 2.6 m high.
const early_aim = (550.0 + 6.4 * 33.0, 414.0 + 1.9 * 21.5 - 2.6 * 16.0)

test "the red mark shows where the chute points" {
  tab = open_game()
  wait(250ms)
  mark = scene_at(tab, early_aim.0, early_aim.1)
  expect mark.r > mark.g + 20
}

test "gold is drawn where the chute was pointing" {
  tab = open_game()
  (x, y) = early_aim
  expect is_grass(scene_at(tab, x + 10.0, y))
  pour_for(tab, 1s)
  wait(2s)
  expect is_gold(scene_at(tab, x + 10.0, y))
  expect is_grass(scene_at(tab, 550.0, 490.0))
}

// The Fisher's door is 2.5 plots east and 11.26 south. At sea level, that's (632, 656) in the
// scene, and (452, 652) on the map.
test "the cottage floods when the drawn waterline reaches its door, and the map agrees" {
  set_time_limit(120s)
  tab = open_game()
  tab.key_down("space")
  expect becomes_true(40s, () => tab.is_visible(css(".door-lapping")))
  expect is_grass(scene_at(tab, 632.0, 659.0)) and not tab.is_visible(css(".door-flooded"))
  expect is_water(scene_at(tab, 632.0, 684.0))

  expect becomes_true(20s, () => tab.is_visible(css(".door-flooded")))
  expect text_of(tab, ".door-flooded") == "Fisher 0 cm"
  expect text_of(tab, ".news") == "The sea is at the Fisher’s door!"
  expect is_foam(scene_at(tab, 632.0, 658.0))

  wait(4s)
  ink = map_at(tab, 452.0, 654.0)
  expect ink.r < 110 and ink.b < 150
  expect is_water(map_at(tab, 500.0, 665.0))
  expect is_gold(map_at(tab, 400.0, 489.0)) and is_grass(map_at(tab, 400.0, 330.0))
}

test "coins that slide into the bay are counted as lost, and are still owed" {
  tab = open_game()
  tab.click("Rules & isles")
  tab.click(css("#isle-cove"))
  wait(1250ms)
  pour_for(tab, 1s)
  wait(4s)

  numbers = accounts(tab).map(text => text.to_int() else panic("not a number"))
  (fortune, lost) = (numbers[0], numbers[1])
  expect lost > 0 and fortune + lost == 300 and numbers[2] == 300
  expect text_of(tab, "#owed b") == (700 + lost).with_commas()
}
