// Reads the waterline and a flooded door back from behind the gold.
import test_tabs { BrowserTab, TestColor, css, wait }
import ../readback { in_scene, is_gold }
import ../rules/grid { Point }
import ../rules/players { in_seconds, play_holds, seconds }
import ../rules/reign { Reign }
import ../rules/shore { waterline }
import ../tabs { accounts, open_isle, play_on_page, pour_for, text_of }

with test_tabs

// The scene's colors at these places, whatever size it's shown at.
fn colors_at(tab: BrowserTab, places: [Point]) -> List<TestColor> {
  scale = tab.bounding_box(css("#scene")).width / 1100.0
  places.map(place => tab.color_at(css("#scene"), scale * place.x, scale * place.y))
}

// The colors along the waterline, from `left` to `right` of a doorstep on the far shore.
fn along_line(
  tab: BrowserTab,
  reign: Reign,
  step: Point,
  left: F64,
  right: F64,
) -> List<TestColor> {
  spots = waterline(reign.island, reign.pose).flat_map(stretch => {
    (from, to) = (stretch.from.point(reign.island), stretch.to.point(reign.island))
    List.filled_by(8, i => in_scene(from.toward(to, (F64(i) + 0.5) / 8.0), 0))
  })

  colors_at(tab, spots.filter(spot => left < spot.x - step.x < right and spot.y < 414.0))
}

fn is_dash(color: TestColor) -> Bool { color.a == 255 and color.r < 110 and color.b > color.r + 30 }
fn is_door(color: TestColor) -> Bool { color.b < color.r < 140 and color.g < 110 }

test "the Cooper's door and the waterline at it show through the gold" {
  set_time_limit(240s)
  (tab, holds) = (open_isle(:holm), in_seconds([(0, 7), (8, 14.5), (17, 100)]))
  (dry, reign) = (play_holds(:holm, holds, seconds(39)), play_holds(:holm, holds, seconds(40)))
  step = in_scene(reign.island.point(reign.island.cottages[4].door), 0)
  play_on_page(tab, holds, 0, seconds(38.5))

  // At 39 the door is still dry. The line is broken where it's behind the gold, and isn't solid.
  pour_for(tab, 500ms)
  behind = along_line(tab, dry, step, 100.0, 220.0)
  expect not tab.is_visible(css(".door-flooded"))
  expect behind.size / 2 < behind.count(is_dash) < behind.size * 9 / 10

  pour_for(tab, 1s)
  expect text_of(tab, ".door-flooded") == "Cooper Flooded"
  expect accounts(tab)[..2] == ["14,717", "543"]
  wait(1s)
  for (width, height) in [(1280, 800), (390, 844)] {
    tab.resize(width, height, pixel_ratio: 2.0)
    wait(250ms)
    expect colors_at(tab, [6.0, 11.0, 16.0].map(up => Point { ..step, y: step.y - up }))
      .all(is_door)
    for (left, right) in [(-40.0, -8.0), (-8.0, 8.0), (8.0, 40.0)] {
      expect along_line(tab, reign, step, left, right).any(is_dash)
    }

    // The gold in front of the step is all still there.
    expect is_gold(colors_at(tab, [Point { ..step, y: step.y + 12.0 }])[0])
  }
}
