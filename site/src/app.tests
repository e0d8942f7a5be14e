import test_tabs { open_tab, role }

with test_tabs

test "the page opens on the first isle" {
  tab = open_tab("/")
  expect tab.is_visible(role(:img, "Tuppence Holm, afloat on the sea"))
}
