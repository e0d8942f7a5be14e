// Measures the labels' areas against the map's parts, at places and sizes that are worked out here.
import ../readback { distance_to, on_map, shore_on_map }
import ../rules/isles { Isle }
import ../rules/players { Player, play_out, play_toward }
import ../rules/reign { Reign }
import ./brush { at }
import ./chart
import ./shapes { Segment }
import ./sheet

test "every label is clear and by its own cottage, whichever way the island was tipped" {
  set_time_limit(120s)
  isle = Isle.all[each(0..Isle.all.size)]
  expect_clear(play_toward(isle, 30.0 * F64(each(0..12)), each(40.0, 110.0, 160.0), _ => {}))
}

test "a label that's crowded out doesn't settle between two cottages" {
  expect_clear(play_toward(:cove, 0.0, 90.0, _ => {}))
}

test "every label is clear and by its own cottage, after short reigns and long ones" {
  set_time_limit(120s)
  isle = Isle.all[each(0..Isle.all.size)]
  expect_clear(play_out(isle, Player.all[each(0..Player.all.size)]))
}

// With every door dry, no tilt lifts ground from 8 meters under the sea.
test "the labels would find room even if the whole island were taken" {
  (lines, lowest_ground) = each((2, Int.min_value()), (3, -8_000_000))
  reign = Reign(Isle.all[each(0..Isle.all.size)].island())
  island = reign.island
  plots = island.plots.filter(plot => plot.ground > lowest_ground)
  taken = plots.map(plot => Area.around(on_map(plot.spot.point()), 29.0, 29.0))
  cottages =
    island.cottages.map(cottage => Area.around(on_map(island.point(cottage.door)), 60.0, 60.0))
  areas = lay_out(
    chart.room_for_labels,
    cottages,
    List.filled(cottages.size, lines),
    taken + [sheet.compass_area],
  )
  expect areas.size == cottages.size
}

test "a leader stops at its label's words" {
  (short, tall) =
    (Area.around(at(100.0, 100.0), 88.0, 40.0), Area.around(at(100.0, 100.0), 88.0, 57.0))
  expect entry(short, 60.0, at(100.0, 180.0)) == at(100.0, 120.0)
  expect entry(short, 60.0, at(40.0, 90.0)) == at(70.0, 95.0)
  expect entry(tall, 60.0, at(100.0, 214.0)) == at(100.0, 128.5)
}

fn expect_clear(reign: Reign) {
  (island, areas) = (reign.island, chart.label_areas(reign))
  doors = island.cottages.map(cottage => on_map(island.point(cottage.door)))
  expect areas.size == doors.size
  for i, area in areas {
    // A cottage with a balloon needs a third line.
    has_lift = reign.balloons.any(balloon => balloon.cottage.owner == island.cottages[i].owner)
    expect (area.bottom - area.top).is_near(if has_lift { 57.0 } else { 40.0 }, 0.001)

    // The frame's inner line is at 20, the caption ends at 81, and the legend begins at 745.
    expect 21.0 < area.left and area.right < 779.0 and 81.0 < area.top and area.bottom < 745.0
    expect gap(area, at(712.0, 108.0)) > 46.0 and gap(area, at(712.0, 50.0)) > 12.0
    expect gap(area, on_map(at(0.0, 0.0))) > 20.0

    for Segment { from, to } in shore_on_map(island, reign.pose) {
      expect every tenth in 0..=10 { gap(area, from.toward(to, F64(tenth) / 10.0)) > 2.0 }
    }

    for plot, coins in reign.hoard.heaps {
      if coins == 0 { continue }
      expect gap(area, on_map(island.point(plot))) > min(2.5 + 0.85 * F64(coins).sqrt(), 14.5)
    }

    for j, door in doors {
      expect gap(area, door.plus(at(0.0, -13.0))) > 13.0
      if reign.margin(island.cottages[j]) <= 0 { expect gap(area, door.plus(at(0.0, -8.0))) > 28.0 }
      if j == i { continue }

      apart = area.middle().minus(areas[j].middle())
      expect apart.x.abs() > width or area.bottom < areas[j].top or areas[j].bottom < area.top

      // Its own cottage is much the nearest, and the way there passes no other cottage or label.
      door_level = area.middle().plus(at(0.0, 10.0))
      expect 1.8 * door_level.distance_to(doors[i]) < door_level.distance_to(door)
      expect distance_to([Segment { from: doors[i], to: area.middle() }], door) > 40.0
      expect every tenth in 0..=10 {
        gap(areas[j], doors[i].toward(area.middle(), F64(tenth) / 10.0)) > 0.0
      }
    }
  }
}

fn gap(area: Area, spot: Point) -> F64 {
  at(spot.x.clamp(area.left, area.right), spot.y.clamp(area.top, area.bottom)).distance_to(spot)
}
