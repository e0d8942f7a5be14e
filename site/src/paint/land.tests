import test_tabs
import ../readback { in_scene, scene_at, tint }
import ../tabs { flood_isle, open_game }

with test_tabs

test "no spikes hang below the raised shore, at the flood on Miser's Cove" {
  set_time_limit(120s)
  tab = open_game()
  reign = flood_isle(tab, :cove)

  ends = shore.waterline(reign.island, reign.pose).map(it => it.from.point(reign.island))
  south_and_east = ends.filter(end => end.length() > 13.0 and 100.0 < end.bearing() < 190.0)
  below = south_and_east.sorted_by(end => end.bearing().to_int_clamped()).map(end => {
    spot = in_scene(end, 0)
    tint(scene_at(tab, spot.x + 3.0, spot.y + 14.0))
  })

  // Going along the shore, the water just below it hardly changes.
  expect below.size > 40
  expect every i in 1..below.size { (below[i] - below[i - 1]).abs() < 25 }
}
