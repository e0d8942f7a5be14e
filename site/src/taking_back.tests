// Takes pours back on the page, and reads what it then shows.
import test_tabs { BrowserTab, css, role, wait }
import ./readback { in_scene, is_gold, scene_at }
import ./rules/chute
import ./rules/players { in_seconds, play_holds, seconds }
import ./tabs {
  accounts, choose_isle, flood, give_up_for, open_isle, play_on_page, pour_for, restore_size,
  shrink, text_of,
}

with test_tabs

// Two seconds into a reign whose first second was spent pouring.
fn after_a_slip() -> BrowserTab {
  tab = open_isle(:holm)
  pour_for(tab, 1s)
  wait(1s)
  tab
}

fn looks_ready(tab: BrowserTab) -> Bool {
  tab.attribute(css(".take-back"), "aria-disabled") != "true"
}

// A finger goes down on the button for long enough to pour, if it could.
fn touch_button(tab: BrowserTab) {
  tab.finger_down(css(".take-back"), 40.0, 20.0)
  wait(250ms)
  tab.finger_up()
}

// Whether there's gold by each of three places that the first second's coins land on.
fn gold(tab: BrowserTab) -> List<Bool> {
  places = [30.0, 90.0, 150.0].map(steps => in_scene(chute.aim(steps), 2_700_000))
  places.map(place => [-10.0, 0.0, 10.0].any(dx => is_gold(scene_at(tab, place.x + dx, place.y))))
}

test "Z takes back the reign's first pour, and the reign goes on" {
  set_time_limit(120s)
  tab = after_a_slip()
  expect accounts(tab) == ["300", "0", "300"] and gold(tab) == [true, true, true]
  tab.press("z")
  expect text_of(tab, ".news") == "300 coins came back." and accounts(tab) == ["0", "0", "0"]
  expect text_of(tab, "#owed b, #time") == "1,000|13 seconds left"
  expect tab.texts(css(".door"))[2] == "Fisher 140 cm"
  wait(250ms)
  expect gold(tab) == [false, false, false]
  wait(750ms)
  expect tab.texts(css(".door"))[2] == "Fisher 147 cm"
  wait(2s)
  expect text_of(tab, ".news") == ""

  play_on_page(tab, [], seconds(5), seconds(12))
  expect tab.texts(css(".door"))[2] == "Fisher 149 cm"
  expect text_of(tab, "#time, #pose") == "3 seconds left|Sunk 0 cm, level"
  choose_isle(tab, :ridge)
  expect text_of(tab, "#question") == "Give up this reign?"
}

test "the year's turn is used once, and a new reign has its own" {
  set_time_limit(120s)
  tab = after_a_slip()
  tab.press("z")
  wait(1s)
  pour_for(tab, 500ms)
  wait(500ms)
  expect not looks_ready(tab)
  tab.press("z")
  expect accounts(tab) == ["150", "0", "150"]

  give_up_for(tab, :holm)
  expect text_of(tab, ".news").starts_with("Hold Space")
  pour_for(tab, 1s)
  wait(1s)
  tab.press("z")
  expect text_of(tab, ".news") == "300 coins came back." and accounts(tab) == ["0", "0", "0"]
}

test "Z works from letting go until 60 more ticks have passed" {
  set_time_limit(120s)
  (time, fortune) = each((0s, "0"), (2s, "0"), (2250ms, "300"))
  tab = open_isle(:holm)
  tab.key_down("space")
  wait(500ms)
  expect not looks_ready(tab)
  tab.press("z")
  wait(500ms)
  tab.key_up("space")
  wait(time)
  expect accounts(tab)[0] == "300" and looks_ready(tab) == (fortune == "0")
  tab.press("z")
  expect accounts(tab)[0] == fortune
}

test "on a phone, the button takes back the last pour alone, and never pours" {
  set_time_limit(120s)
  tab = open_isle(:holm)
  tab.resize(375, 667)
  touch_button(tab)
  wait(250ms)
  expect not looks_ready(tab) and text_of(tab, "#time") == "15 seconds left"
  expect accounts(tab) == ["0", "0", "0"]

  pour_for(tab, 1s)
  wait(1s)
  pour_for(tab, 500ms)
  wait(250ms)
  expect looks_ready(tab)
  touch_button(tab)
  expect text_of(tab, ".news") == "150 coins came back." and not looks_ready(tab)
  wait(500ms)
  tab.press("z")
  touch_button(tab)
  wait(250ms)
  expect accounts(tab) == ["300", "0", "300"] and text_of(tab, "#owed b") == "700"
}

test "Z does nothing during a pause, which keeps the chance" {
  set_time_limit(120s)
  tab = after_a_slip()
  shrink(tab)
  tab.press("p")
  wait(1m)
  tab.press("z")
  expect tab.is_visible(role(:dialog, "Paused")) and accounts(tab) == ["300", "0", "300"]
  expect not looks_ready(tab)
  tab.press("p")
  wait(500ms)
  tab.press("z")
  expect accounts(tab) == ["0", "0", "0"]
}

test "a tap whose coins aren't out yet doesn't cost the pour before it" {
  tab = after_a_slip()
  tab.press("space")
  tab.press("z")
  wait(250ms)
  expect accounts(tab) == ["310", "0", "310"]
  tab.press("z")
  expect text_of(tab, ".news") == "10 coins came back." and accounts(tab) == ["300", "0", "300"]
}

test "the bargain's gain follows the coins back" {
  set_time_limit(120s)
  tab = open_isle(:holm)
  shrink(tab)
  pour_for(tab, 1s)
  wait(500ms)
  tab.press("z")
  wait(500ms)
  pour_for(tab, 3500ms)
  wait(7750ms)
  tab.set_frame_rate(40)
  wait(250ms)
  pour_for(tab, 200ms)
  wait(300ms)
  expect accounts(tab) == ["1,090", "0", "1,090"]
  expect text_of(tab, "#offer, #gain") == "The Fisher’s bargain|90 of 450"

  tab.press("z")
  expect text_of(tab, ".news") == "90 coins came back." and accounts(tab) == ["1,000", "0", "1,000"]
  expect text_of(tab, "#owed b, #offer, #gain") == "1,500|The Fisher’s bargain|0 of 450"
}

test "coins that come back at the last moment are told of beside the duke's news" {
  set_time_limit(120s)
  tab = open_isle(:holm)
  play_on_page(tab, in_seconds([(0, 1), (13, 14)]), 0, seconds(14))
  tab.press("z")
  expect text_of(tab, ".news") == "300 coins came back. Hurry!"
  wait(1s)
  expect text_of(tab, ".news") == "300 coins came back. Too slow!"
  wait(2s)
  expect text_of(tab, ".news") == "Too slow! The duke pours the rest himself."
}

test "in year 5 on Miser's Cove, the page counts just the coins that the bay has left" {
  set_time_limit(120s)
  (tab, holds) = (open_isle(:cove), in_seconds([(2, 6), (7, 9), (10, 21), (23, 30), (31, 32)]))
  play_on_page(tab, holds, 0, seconds(33))
  expect looks_ready(tab)
  tab.click("Take back")
  kept = play_holds(:cove, holds, seconds(33)).hoard
  expect text_of(tab, ".news") == "401 coins came back."
  expect accounts(tab)
    == [kept.fortune() - 401, kept.lost, kept.poured - 401].map(n => n.with_commas())
}

test "the final map and the ledger leave out the coins that came back" {
  set_time_limit(120s)
  tab = after_a_slip()
  tab.press("z")
  wait(1s)
  shrink(tab)
  flood(tab)
  restore_size(tab)
  expect accounts(tab) == ["9,232", "168", "9,400"]
  expect tab.texts(css(".ledger tbody tr")) == [
    "1 1,000 0 1,000 4 cm –",
    "2 1,500 0 2,500 12 cm –",
    "3 2,000 0 4,500 19 cm Miller 600",
    "4 2,500 0 7,000 28 cm Cooper 750",
    "5 2,400 168 9,232 37 cm –",
  ]
  expect tab.has_text(css("main"), "In year 5 the sea reached the Cooper’s door")
}
