// Floods each door on the page, and reads the scene and the map back. The places to read are worked
// out here, and not by the painters' own code.
import test_tabs { BrowserTab, TestColor, css, wait }
import ./readback {
  distance_to, dot, gaps_in_waterline, in_scene, is_foam, is_waterline, map_at, on_map, rgb,
  scene_at, shore_on_map, tint,
}
import ./rules/grid { Point }
import ./rules/island { Cottage }
import ./rules/players { Victim }
import ./rules/reign { Reign }
import ./rules/shore { Stretch, waterline }
import ./tabs { flood_door, open_game, text_of }

with test_tabs

const timber = rgb(90, 59, 40)
const ink = rgb(67, 41, 20)
const crimson = rgb(176, 42, 42)

test "each door floods with the drawn waterline on its step, in the scene and on the map" {
  set_time_limit(240s)
  victim = Victim.all[each(0..Victim.all.size)]
  tab = open_game()
  reign = flood_door(tab, victim)
  island = reign.island
  expect text_of(tab, ".news") == "The sea is at the {victim.owner}’s door!"
  expect text_of(tab, ".door-flooded") == "{victim.owner} Flooded"
  expect tab.texts(css(".door")) == island.cottages.map(cottage => {
    margin = reign.margin(cottage)
    "{cottage.owner} {if margin > 0 { "{margin.ceil_div(10_000)} cm" } else { "Flooded" }}"
  })

  for cottage in island.cottages {
    expect_in_scene(tab, reign, cottage, cottage.owner == victim.owner)
  }

  expect_smooth_water(tab, reign)

  wait(3s)
  for cottage in island.cottages {
    expect_on_map(tab, reign, cottage, cottage.owner == victim.owner)
  }

  // The line shows all the way round. Only the cottages may lie over it.
  expect gaps_in_waterline(tab, reign) == []
}

fn expect_in_scene(tab: BrowserTab, reign: Reign, cottage: Cottage, is_flooded: Bool) {
  door = reign.island.point(cottage.door)
  step = in_scene(door, reign.margin(cottage))
  expect scene_at(tab, step.x, step.y - 3.0) == timber
  outside = scene_at(tab, step.x, step.y + 2.0)
  expect outside != timber
  if not is_flooded {
    is_inland = distance_to(shore_on_map(reign.island, reign.pose), on_map(door)) > 4.0
    if is_inland { expect is_land(outside) }
    return
  }

  // The cottage, its shadow and the flood's rings hide much of the shore, so any nearby part will
  // do.
  expect waterline(reign.island, reign.pose).any(stretch => {
    stretch.from.point(reign.island).distance_to(door) < 2.0 and shows_shore(tab, reign, stretch)
  })
}

// Only the water lets the page's background through.
fn is_land(color: TestColor) -> Bool { color.a == 255 and not is_foam(color) }

// Whether the scene has land just inside this stretch, foam just outside it, and then water.
fn shows_shore(tab: BrowserTab, reign: Reign, stretch: Stretch) -> Bool {
  colors = colors_off(tab, reign, stretch, [-2.0, 2.0, 6.0])
  is_land(colors[0]) and is_foam(colors[1]) and colors[2].a < 255
}

// The scene's colors at these distances out to sea from the middle of a stretch.
fn colors_off(
  tab: BrowserTab,
  reign: Reign,
  stretch: Stretch,
  distances: [F64],
) -> List<TestColor> {
  from = in_scene(stretch.from.point(reign.island), 0)
  to = in_scene(stretch.to.point(reign.island), 0)
  inland = in_scene(reign.island.point(stretch.from.dry), 0).minus(from)
  across = Point.at_bearing(to.minus(from).bearing() + 90.0, 1.0)
  seaward = across.times(if dot(across, inland) < 0.0 { 1.0 } else { -1.0 })
  distances.map(pixels => {
    place = from.toward(to, 0.5).plus(seaward.times(pixels))
    scene_at(tab, place.x, place.y)
  })
}

// Along a raised side, the water is pale by the shore, and fades into the sea with no hard edge.
fn expect_smooth_water(tab: BrowserTab, reign: Reign) {
  raised = waterline(reign.island, reign.pose).filter(stretch => {
    stretch.from.point(reign.island).length() > 13.0
      and reign.island.plots[stretch.from.wet].ground < -1_500_000
  })

  var measured = 0
  for i in 0..12 {
    distances = List.filled_by(9, step => 6.0 + 3.0 * F64(step))
    colors = colors_off(tab, reign, raised[i * raised.size / 12], distances)

    // A tree, the sand or just its edge may stand in front of a far shore.
    if colors[0].r > 150 or colors.any(color => color.a == 255) { continue }
    tints = colors.map(tint)
    expect every step in 1..9 { (tints[step] - tints[step - 1]).abs() < 30 }
    expect tints[0] > 40 and tints[8] < 30
    measured += 1
  }

  expect measured >= 6
}

fn expect_on_map(tab: BrowserTab, reign: Reign, cottage: Cottage, is_flooded: Bool) {
  step = on_map(reign.island.point(cottage.door))
  expect map_at(tab, step.x, step.y - 4.0) == (if is_flooded { crimson } else { ink })

  // The waterline comes out from under a flooded door, whichever way it runs.
  below = List.filled_by(5, i => step.plus(Point { x: F64(i - 2), y: 1.4 }))
  if is_flooded {
    expect below.any(place => is_waterline(map_at(tab, place.x, place.y)))
  }

  // The line is 4 units wide, so its edge may also touch a door that's only just dry.
  line = shore_on_map(reign.island, reign.pose)
  for place in below {
    away = distance_to(line, place)
    if not away.is_near(2.0, 0.6) {
      expect is_waterline(map_at(tab, place.x, place.y)) == (away < 2.0)
    }
  }
}
