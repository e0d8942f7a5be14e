import ./grid { spots_within }
import ./island { meter }
import ./isles { Isle }
import ./players { Player, Victim, play_out }
import ./reign { Reign }

test "the waterline closes in round a cone as it sinks" {
  cone =
    Island(spots_within(1), spot => if spot.point().length() < 0.5 { 3 * meter } else { -meter })
  (depth, radius) = each((0, 0.75), (2 * meter, 0.25), (-meter, 1.0))
  line = waterline(cone, Pose { depth })
  expect line.size == 6
  expect line.all(stretch => stretch.from.point(cone).length().is_near(radius, 0.000001))
  expect waterline(cone, Pose { depth: 3 * meter }).is_empty()
}

// The plots that the open sea can reach from the rim.
fn open_sea(island: Island, pose: Pose) -> Set<Size> {
  var reached = Set<Size>(), next = List<Size>()
  for i, plot in island.plots {
    if plot.is_on_rim() { next.push(i) }
  }

  while next.pop() is some(plot) {
    if reached.has(plot) or pose.clearance(island.plots[plot]) > 0 { continue }
    reached.add(plot)
    next.extend(island.plots[plot].neighbors)
  }

  reached
}

fn expect_open_sea_at_door(reign: Reign) {
  flooded = reign.island.cottages.filter(cottage => reign.margin(cottage) <= 0)[0]
  expect open_sea(reign.island, reign.pose).has(flooded.door)
  expect reign.island.plots.all(plot => not plot.is_on_rim() or reign.pose.clearance(plot) < 0)

  // A twentieth of a plot is a pixel or two.
  door = reign.island.point(flooded.door)
  ends = waterline(reign.island, reign.pose).flat_map(stretch => [stretch.from, stretch.to])
  expect ends.any(end => end.point(reign.island).distance_to(door) < 0.05)

  // The line is closed, since each end of a stretch meets one other.
  expect ends.all(end => ends.count(other => other == end) == 2)
}

test "a reign ends with the open sea's waterline at a door" {
  isle = each(Isle.holm, Isle.ridge, Isle.cove)
  player = each(Player.idle, Player.greedy, Player.tapping, Player.careful, Player.gambling)
  expect_open_sea_at_door(play_out(isle, player))
}

test "pouring on a cottage's side brings the open sea to that door" {
  victim = Victim.all[each(0..Victim.all.size)]
  reign = victim.play_out(_ => {})
  flooded = reign.island.cottages.filter(cottage => reign.margin(cottage) <= 0)
  expect flooded.size == 1 and flooded[0].owner == victim.owner
  expect_open_sea_at_door(reign)
}

const islands = Isle.all.map(isle => isle.island())

fn touches(island: Island, pose: Pose, plot: Size) -> Bool {
  ends = waterline(island, pose).flat_map(stretch => [stretch.from, stretch.to])
  ends.any(end => end.point(island) == island.point(plot))
}

test "at any tilt, the line touches each door as it floods, and not a micrometer sooner" (
  east: i16,
  south: i16,
) {
  for island in islands {
    for cottage in island.cottages {
      tilt = Pose { east, south }
      depth = tilt.clearance(island.plots[cottage.door])
      expect touches(island, Pose { ..tilt, depth }, cottage.door)
      expect not touches(island, Pose { ..tilt, depth: depth - 1 }, cottage.door)
    }
  }
}
