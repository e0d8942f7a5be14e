// Reads the field's marking back from the scene.
import test_tabs { BrowserTab, css, wait }
import ../readback { in_scene, is_grass, is_violet, rgb, scene_at }
import ../rules/players { fisher_wins, play_holds, seconds, three_balloons }
import ../tabs { open_isle, play_on_page }

with test_tabs

// Whether there's violet on top of the ground or the gold, this far round from a door.
fn is_edged(tab: BrowserTab, reign: Reign, cottage: Int, degrees: F64, distance: F64) -> Bool {
  middle = reign.island.point(reign.island.cottages[cottage].door).bearing()
  point = Point.at_bearing(middle + degrees, distance)
  plot = reign.island.open_plot_near(point)

  // Fourteen coins are drawn 3 pixels tall, which is what 187,500 micrometers of ground are.
  heap = reign.hoard.heaps[plot] * 187_500 / 14
  spot = in_scene(point, reign.pose.clearance(reign.island.plots[plot]) + heap)
  [-8.0, 0.0, 8.0].any(down => is_violet(scene_at(tab, spot.x, spot.y + down)))
}

test "the Fisher's field is marked 30 degrees to each side, until the bargain is won" {
  set_time_limit(120s)
  (tab, fisher) = (open_isle(:holm), 2)
  play_on_page(tab, fisher_wins, 0, seconds(12))
  wait(250ms)
  reign = play_holds(:holm, fisher_wins, seconds(12) + 7)
  for distance in [3.0, 8.0, 11.0] {
    expect [-40.0, -30.0, 0.0, 30.0, 40.0].map(
      turn => is_edged(tab, reign, fisher, turn, distance + 0.5)
    ) == [false, true, false, true, false]
  }

  // The ground between the edges is tinted, but the door isn't.
  step = in_scene(reign.island.point(reign.island.cottages[fisher].door), 950_000)
  expect scene_at(tab, step.x, step.y - 3.0) == rgb(90, 59, 40)
  expect scene_at(tab, 540.0, 560.0).b > 130 and scene_at(tab, 430.0, 530.0).b < 110

  wait(750ms)
  play_on_page(tab, fisher_wins, seconds(13), seconds(19))
  wait(250ms)
  later = play_holds(:holm, fisher_wins, seconds(19) + 7)
  expect not is_edged(tab, later, fisher, -30.0, 8.5)
    and not is_edged(tab, later, fisher, 30.0, 8.5)
  expect is_grass(scene_at(tab, 540.0, 560.0)) and scene_at(tab, 540.0, 560.0).b < 110
}

test "a field's edges show over deep gold" {
  set_time_limit(120s)
  (tab, tinker) = (open_isle(:ridge), 2)
  play_on_page(tab, three_balloons, 0, seconds(49))
  wait(250ms)
  reign = play_holds(:ridge, three_balloons, seconds(49))
  expect tab.texts(css("#offer")) == ["The Tinker’s bargain"]
  middle = reign.island.point(reign.island.cottages[tinker].door).bearing()
  for turn in [-30.0, 30.0] {
    heaps = distances.map(out => {
      reign.hoard.heaps[reign.island.open_plot_near(Point.at_bearing(middle + turn, out))]
    })

    deepest = heaps.find(heaps.max() else 0) else panic("an edge crosses some plots")
    expect heaps[deepest] > 100 and is_edged(tab, reign, tinker, turn, distances[deepest])
  }
}
