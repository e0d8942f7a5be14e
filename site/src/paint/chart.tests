// Reads the final map back, and compares it with the same reign played on the rules alone.
import test_tabs { BrowserTab, TestColor, wait }
import ../readback {
  distance_to, gaps_in_waterline, is_by_a_cottage, is_gold, is_waterline, map_at, on_map,
  shore_on_map,
}
import ../rules/isles { Isle }
import ../rules/players { Victim, play_toward }
import ../tabs { accounts, flood_door, flood_isle, open_game }

with test_tabs

// The Weaver's reign is long and has the tallest heaps, and the other two lose coins.
test "the map has its caption, every heap at its size, and each year's shore" {
  set_time_limit(240s)
  tab = open_game()
  reign = flood_door(tab, each(Victim.weaver, Victim.shepherd, Victim.chandler))
  wait(3s)

  expect List.filled_by(100, i => map_at(tab, 350.0 + F64(i), 70.0)).any(is_ink)
  expect_heaps(tab, reign)
  expect_shores(tab, reign)
}

test "a heap at the water's edge doesn't hide the last waterline" {
  set_time_limit(240s)
  tab = open_game()
  reign = flood_door(tab, :mason)
  wait(3s)

  plot = 807
  heap = on_map(reign.island.point(plot))
  ends = shore_on_map(reign.island, reign.pose).flat_map(it => [it.from, it.to])
  nearest = ends.sorted_by(end => end.distance_to(heap))[0]
  expect nearest.distance_to(heap) < radius_of(reign.hoard.heaps[plot]) - 2.5
  expect is_waterline(seen(tab, nearest))
}

test "no label lies across the last waterline, when the chute is held from the first tick" {
  set_time_limit(240s)
  (isle, year, fortune, lost) = each((Isle.cove, 5, "9,120", "910"), (Isle.holm, 4, "7,000", "0"))
  tab = open_game()
  reign = flood_isle(tab, isle)
  wait(3s)

  expect reign.year == year and accounts(tab)[..2] == [fortune, lost]
  expect gaps_in_waterline(tab, reign) == []
}

// The caption's letters are 19 high and the legend's 17, and the legend's halo goes over the line.
test "the last waterline stays between the caption and the legend, however the island is tipped" {
  set_time_limit(120s)
  isle = Isle.all[each(0..Isle.all.size)]
  reign = play_toward(isle, 30.0 * F64(each(0..12)), each(30.0, 70.0, 130.0), _ => {})
  for Segment { from, to } in shore_on_map(reign.island, reign.pose) {
    expect min(from.y, to.y) - 2.0 > caption_y + 9.5 and max(from.y, to.y) + 2.0 < legend_y - 11.0
  }
}

fn seen(tab: BrowserTab, spot: Point) -> TestColor { map_at(tab, spot.x, spot.y) }
fn is_ink(color: TestColor) -> Bool { color.r < 130 and color.b < 90 }

// A heap's radius, with its outline.
fn radius_of(coins: Int) -> F64 { min(2.5 + 0.85 * F64(coins).sqrt(), 14.5) }

fn expect_heaps(tab: BrowserTab, reign: Reign) {
  (island, heaps) = (reign.island, reign.hoard.heaps)
  last_shore = shore_on_map(island, reign.pose)
  areas = label_areas(reign)
  var measured = 0
  for i, plot in island.plots {
    middle = on_map(island.point(i))
    if plot.is_on_rim() or is_by_a_cottage(island, middle) { continue }
    if heaps[i] == 0 and is_by_a_label(reign, areas, middle) { continue }

    // The waterline may run through a heap's middle, and then its outline still has to show.
    if distance_to(last_shore, middle) >= 3.0 {
      expect is_gold(seen(tab, middle)) == (heaps[i] > 0)
    }

    if heaps[i] == 0 { continue }

    // A heap's outline shows wherever neither the waterline nor a heap as large lies over it.
    for side in 0..6 {
      edge = middle.plus(Point.at_bearing(30.0 + 60.0 * F64(side), radius_of(heaps[i]) - 0.5))
      is_hidden = is_by_a_cottage(island, edge) or plot.neighbors.any(other => {
        heaps[other] >= heaps[i]
          and on_map(island.point(other)).distance_to(edge) < radius_of(heaps[other]) + 1.0
      })

      if is_hidden or distance_to(last_shore, edge) < 3.0 { continue }
      expect is_outline(seen(tab, edge))
      measured += 1
      break
    }
  }

  expect measured * 10 >= heaps.count(coins => coins > 0) * 9

  // The legend's heap of 100 coins is on the same scale.
  expect is_outline(seen(tab, at(638.0 + radius_of(100) - 0.5, 756.0)))
}

fn is_outline(color: TestColor) -> Bool { is_gold(color) and color.r < 190 }

fn expect_shores(tab: BrowserTab, reign: Reign) {
  island = reign.island
  shores =
    [shore_on_map(island, Pose {})] + reign.reckonings.map(past => shore_on_map(island, past.pose))
  for year in 0..=reign.year {
    parts = clear_parts(reign, shores, year)
    expect parts.size >= 10
    for i in 0..10 {
      Segment { from, to } = parts[i * parts.size / 10]
      middle = from.toward(to, 0.5)
      if year == 0 {
        expect is_ink(seen(tab, middle))
      } else if year == reign.year {
        expect is_waterline(seen(tab, middle))
      } else {
        // A past year's line is faint, so it's compared with what lies on each side of it.
        aside = Point.at_bearing(to.minus(from).bearing() + 90.0, 1.5)
        beside = min(seen(tab, middle.plus(aside)).r, seen(tab, middle.minus(aside)).r)
        expect seen(tab, middle).r < beside - 20
      }
    }
  }
}

// The parts of one year's shore that nothing else is drawn over or beside.
fn clear_parts(reign: Reign, shores: [List<Segment>], year: Int) -> List<Segment> {
  areas = label_areas(reign)
  shores[year].filter(it => {
    middle = it.from.toward(it.to, 0.5)
    it.from.distance_to(it.to) > 4.0
      and not is_by_a_cottage(reign.island, middle)
      and not is_by_a_label(reign, areas, middle)
      and not is_by_a_heap(reign, middle)
      and shores.count(other => distance_to(other, middle) < 4.0) == 1
  })
}

// Whether a label, or the line that leads to it, may lie over this spot.
fn is_by_a_label(reign: Reign, areas: [Area], spot: Point) -> Bool {
  any i, area in areas {
    home = on_map(reign.island.point(reign.island.cottages[i].door)).plus(at(0.0, -10.0))
    from_label = spot.minus(area.middle())
    (from_label.x.abs() < 46.0 and area.top - 2.0 < spot.y < area.bottom + 2.0)
      or distance_to([Segment { from: home, to: area.middle() }], spot) < 6.0
  }
}

fn is_by_a_heap(reign: Reign, spot: Point) -> Bool {
  for i, coins in reign.hoard.heaps {
    if coins > 0 and on_map(reign.island.point(i)).distance_to(spot) < radius_of(coins) + 2.0 {
      return true
    }
  }

  false
}
