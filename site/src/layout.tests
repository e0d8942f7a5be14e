// Whatever the window's shape, the player has to be able to watch every door.
import test_tabs { BoundingBox, BrowserTab, css, wait }
import ./readback { in_scene }
import ./rules/grid { Point }
import ./rules/island { Cottage }
import ./rules/isles { Isle }
import ./rules/players { Victim, in_seconds, play_holds, seconds }
import ./rules/reign { Reign }
import ./tabs {
  fits, flood_door, open_game, open_isle, panel_boxes, play_on_page, pour_for, text_of,
  window_sizes,
}

with test_tabs

test "every door and its tag are in view as a reign begins" {
  set_time_limit(240s)
  isle = each(Isle.holm, Isle.ridge, Isle.cove)
  tab = open_isle(isle)
  expect hidden_things(tab, Reign(isle.island())) == []
}

// By then the island leans, the tags in danger are larger, and the panels have more to say.
test "every door and its tag are in view at a flood" {
  set_time_limit(240s)
  tab = open_game()
  victim = each(Victim.fisher, Victim.brewer, Victim.tinker, Victim.pilot, Victim.potter)
  reign = flood_door(tab, victim)
  expect hidden_things(tab, reign) == []
}

test "every door and its tag are in view while a bargain is open, and the duke says to hurry" {
  set_time_limit(240s)
  (tab, holds) = (open_isle(:ridge), in_seconds([(0, 4)]))
  play_on_page(tab, holds, 0, seconds(20))
  expect tab.is_visible(css("#gain")) and tab.is_visible(css(".news p"))
  expect hidden_things(tab, play_holds(:ridge, holds, seconds(20))) == []
}

// The Shepherd has the longest name.
test "a bargain has room for its words, and covers no aim or panel, whether it's open or closed" {
  set_time_limit(240s)
  (time, offer) =
    each((10.0, "The Shepherd’s bargain"), (26.0, "The Shepherd’s bargain has lapsed."))
  tab = open_isle(:ridge)
  play_on_page(tab, in_seconds([(4, 8)]), 0, seconds(time))
  expect tab.texts(css("#offer")) == [offer]

  var crowded = List<(Int, Int)>()
  for (width, height) in window_sizes() {
    tab.resize(width, height)
    bargain = tab.bounding_box(css(".bargain"))

    // On a narrow phone, the card takes the title's place.
    others = panel_boxes(tab, except: [".bargain", "h1"])
    covers = (others + aim_boxes(tab.bounding_box(css("#scene")))).any(it => it.overlaps(bargain))
    is_cramped = tab.bounding_box(css("#offer")).y - bargain.y < 4.0
    if covers or is_cramped or tab.overflows_horizontally(css(".bargain")) {
      crowded.push((width, height))
    }
  }

  expect crowded == []
}

test "the button that takes back fits a thumb, and covers neither the chute's aim nor a panel" {
  set_time_limit(240s)
  tab = open_isle(:ridge)

  // The news is longest as a reign begins, and the bargain's card comes later.
  play_on_page(tab, in_seconds([(4, 8)]), 0, each(0, seconds(10)))
  var crowded = List<(Int, Int)>()
  for (width, height) in window_sizes() {
    tab.resize(width, height)
    button = tab.bounding_box("Take back")
    others = panel_boxes(tab, except: [".take-back"])
    covers = (others + aim_boxes(tab.bounding_box(css("#scene")))).any(it => it.overlaps(button))
    is_handy = min(button.width, button.height) > 43.9 and button.y > F64(height) / 2.0
    if covers or not is_handy { crowded.push((width, height)) }
  }

  expect crowded == []
}

test "on a short sideways phone, the bargain's card and both buttons are clear of each other" {
  set_time_limit(120s)
  isle = each(Isle.holm, Isle.ridge, Isle.cove)
  tab = open_isle(isle)

  // The Cove's first year takes longer, since its bay swallows some of the deposit.
  (pouring, time) = if isle == :cove { (5.0, 9.0) } else { (4.0, 7.0) }
  play_on_page(tab, in_seconds([(0, pouring)]), 0, seconds(time))
  pour_for(tab, 500ms)
  wait(500ms)
  if isle == :holm {
    expect text_of(tab, "#offer, #gain") == "The Fisher’s bargain|90 of 450"
  }

  for (width, height) in [(740, 280), (800, 280), (640, 270)] {
    tab.resize(width, height)
    (card, button) = (tab.bounding_box(css(".bargain")), tab.bounding_box("Take back"))
    coin = tab.bounding_box("Hold to pour")
    expect not button.overlaps(card) and not button.overlaps(coin) and button.height > 43.9
    expect [card, button, coin].all(box => fits(box, width, height))
  }
}

test "a window that's too small for the panels still shows the island" {
  tab = open_game()
  for (width, height) in [(400, 300), (320, 256), (300, 320), (600, 110)] {
    tab.resize(width, height)
    expect tab.bounding_box(css("#scene")).width >= 0.5 * F64(min(width, height))
  }
}

fn hidden_things(tab: BrowserTab, reign: Reign) -> List<Text> {
  var hidden = List<Text>()
  for (width, height) in window_sizes() {
    tab.resize(width, height)
    scene = tab.bounding_box(css("#scene"))
    tags = tab.bounding_boxes(css(".door"))
    panels = panel_boxes(tab)
    expect scene.width >= 0.6 * F64(min(width, height))
    expect not tab.overflows_horizontally(css("html"))

    size = "{width}×{height}"
    if not panels.all(panel => fits(panel, width, height)) { hidden.push("a panel at {size}") }
    for i, cottage in reign.island.cottages {
      if not fits(tags[i], width, height) or panels.any(panel => panel.overlaps(tags[i])) {
        hidden.push("{cottage.owner}'s tag at {size}")
      }

      door = door_box(scene, reign, cottage)
      if not fits(door, width, height) or (panels + tags).any(cover => cover.overlaps(door)) {
        hidden.push("{cottage.owner}'s door at {size}")
      }
    }
  }

  hidden
}

// A door and its step, in the window's pixels.
fn door_box(scene: BoundingBox, reign: Reign, cottage: Cottage) -> BoundingBox {
  scale = scene.width / 1100.0
  step = in_scene(reign.island.point(cottage.door), reign.margin(cottage))
  BoundingBox {
    x: scene.x + scale * (step.x - 7.0),
    y: scene.y + scale * (step.y - 22.0),
    width: scale * 14.0,
    height: scale * 28.0,
  }
}

// Where the chute's mark can be at its farthest out, from sea level to the top of a large heap.
fn aim_boxes(scene: BoundingBox) -> List<BoundingBox> {
  scale = scene.width / 1100.0
  List.filled_by(36, i => {
    top = in_scene(Point.at_bearing(10.0 * F64(i), 6.8), 10_000_000)
    BoundingBox {
      x: scene.x + scale * (top.x - 20.0),
      y: scene.y + scale * top.y,
      width: scale * 40.0,
      height: scale * 174.0,
    }
  })
}
