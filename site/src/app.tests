import test_tabs { BrowserTab, css, open_tab, role, wait }

with test_tabs

test "the page opens on the first isle" {
  tab = open_tab("/")
  expect tab.is_visible(role(:img, "Tuppence Holm, afloat on the sea"))
}

fn is_held(tab: BrowserTab) -> Bool { tab.attribute("Hold to pour", "aria-pressed") == "true" }

test "the chute stays open until both the key and the pointer let go" {
  tab = open_tab("/")
  tab.key_down("space")
  tab.hover("Hold to pour")
  tab.pointer_down()
  tab.key_up("space")
  expect is_held(tab)
  tab.point_at("Hold to pour", -300.0, -300.0)
  tab.pointer_up()
  expect not is_held(tab)
}

test "an interrupted touch shuts the chute" {
  tab = open_tab("/")
  tab.finger_down(css("#scene"), 300.0, 300.0)
  expect is_held(tab)
  tab.cancel_touch()
  expect not is_held(tab)
}
