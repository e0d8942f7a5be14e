import test_tabs { BrowserTab, css, open_tab, role, wait }
import ./rules/isles { Isle }
import ./tabs { open_game, open_isle, panel_boxes }

with test_tabs

test "the page opens on the first isle" {
  tab = open_tab("/")
  expect tab.is_visible(role(:img, "Tuppence Holm, afloat on the sea"))
}

fn is_held(tab: BrowserTab) -> Bool { tab.attribute("Hold to pour", "aria-pressed") == "true" }

test "the chute stays open until both the key and the pointer let go" {
  tab = open_tab("/")
  tab.key_down("space")
  tab.hover("Hold to pour")
  tab.pointer_down()
  tab.key_up("space")
  expect is_held(tab)
  tab.point_at("Hold to pour", -300.0, -300.0)
  tab.pointer_up()
  expect not is_held(tab)
}

test "an interrupted touch shuts the chute" {
  tab = open_tab("/")
  tab.finger_down(css("#scene"), 300.0, 300.0)
  expect is_held(tab)
  tab.cancel_touch()
  expect not is_held(tab)
}

test "no panel covers a door's tag, on a phone, a tablet or a desktop" {
  set_time_limit(120s)
  tab = open_isle(each(Isle.holm, Isle.ridge, Isle.cove))
  for (width, height) in [
    (375, 667), (667, 375), (768, 1024), (1024, 768), (1280, 800), (1920, 1080),
  ] {
    tab.resize(width, height)
    expect not tab.overflows_horizontally(css("html"))
    panels = panel_boxes(tab)
    for tag in tab.bounding_boxes(css(".door")) {
      expect tag.x >= 0.0 and tag.x + tag.width <= F64(width)
      expect not panels.any(panel => panel.overlaps(tag))
    }
  }
}

test "Enter holds the button down while it has the focus" {
  tab = open_game()
  tab.focus("Hold to pour")
  tab.key_down("enter")
  expect is_held(tab)
  tab.key_up("enter")
  expect not is_held(tab)
}

test "nothing breaks under random presses" {
  set_time_limit(240s)
  tab = open_game()
  tab.run_random_steps(30)
  expect tab.title() == "The Sinking Treasury"
}

// This is what a phone of 375 by 667 has left under its browser's bars.
test "the year's demand doesn't hide the Cooper on a small phone" {
  tab = open_game()
  tab.resize(375, 553)
  cooper = tab.bounding_box(css(".door", showing: "Cooper"))
  expect not tab.bounding_box(css(".demand")).overlaps(cooper)
}
