// How the island sits in the water.
import ./grid { Spot }
import ./island { Cottage, Plot }

// Each coin sinks the whole island by this many micrometers.
const sink_per_coin = 50

// The island is top-heavy, and this sets how readily it tilts.
const tippiness = 2

// Each tick, the island closes one part in this many of the gap to where it will come to rest.
const sluggishness = 20

// The sea as the island sees it: `depth` is how far it has risen in the middle, and it stands
// higher by `east` for each column and by `south` for each row.
pub data Pose { depth: Int = 0, east: Int = 0, south: Int = 0 }

spec fn sea_level(pose: Pose, at: Spot) -> Int {
  pose.depth + pose.east * at.column + pose.south * at.row
}

// How far a plot is above the sea. It's wet when this is zero or less.
pub spec fn above_sea(pose: Pose, plot: Plot) -> Int { plot.ground - sea_level(pose, plot.spot) }

pub fn Pose.clearance(self, plot: Plot) -> Int {
  claim result == above_sea(self, plot)

  plot.ground - (@depth + @east * plot.spot.column + @south * plot.spot.row)
}

// How far one coin raises the sea at a spot. It sinks the whole island, and it's also a lever that
// presses its own side down and lifts the other. A row is √3 columns long, hence the 3.
spec fn rise(coin: Spot, at: Spot) -> Int {
  sink_per_coin + tippiness * (coin.column * at.column + 3 * coin.row * at.row)
}

// A balloon lifts as much as `lift` coins would weigh on its cottage's doorstep. `year` is when it
// was won.
pub data Balloon { year: Int, cottage: Cottage, lift: Int }

// Where the island comes to rest under these heaps and balloons.
pub fn resting_pose(plots: [Plot], heaps: [Int], balloons: [Balloon]) -> Pose {
  require heaps.size == plots.size
  require every balloon in balloons { balloon.cottage.door < plots.size }
  claim result.depth == sink_per_coin * (heaps.sum() - balloons.sum(balloon => balloon.lift))
  claim every at: Spot {
    sea_level(result, at)
      == range_list(0, heaps.size).sum(i => heaps[i] * rise(plots[i].spot, at))
        - balloons.sum(balloon => balloon.lift * rise(plots[balloon.cottage.door].spot, at))
  }

  var pose = Pose {}
  for i, heap in heaps { pose.load(plots[i].spot, heap) }

  for balloon in balloons { pose.load(plots[balloon.cottage.door].spot, -balloon.lift) }

  pose
}

fn Pose.load(edit self, spot: Spot, coins: Int) {
  @depth += coins * sink_per_coin
  @east += coins * tippiness * spot.column
  @south += coins * tippiness * 3 * spot.row
}

// A prize is never a trap for its own cottager: whatever else is aboard, it leaves that door
// higher.
pub proof fn lifts_its_own_door(
  plots: [Plot],
  heaps: [Int],
  before: [Balloon],
  after: [Balloon],
  won: Balloon,
) {
  require heaps.size == plots.size and won.lift > 0 and identical(after, before + [won])
  require every balloon in after { balloon.cottage.door < plots.size }
  claim if resting_pose(plots, heaps, before) returns low
      and resting_pose(plots, heaps, after) returns high {
    above_sea(high, plots[won.cottage.door]) > above_sea(low, plots[won.cottage.door])
  }
}

// Whether a value has come nearer to its goal without passing it, or has stayed on it.
pub spec fn has_approached(before: Int, after: Int, goal: Int) -> Bool {
  before < after <= goal or goal <= after < before or (before == goal and after == goal)
}

pub spec fn has_settled(before: Pose, after: Pose, rest: Pose) -> Bool {
  has_approached(before.depth, after.depth, rest.depth)
    and has_approached(before.east, after.east, rest.east)
    and has_approached(before.south, after.south, rest.south)
}

// The pose one tick later. The island is heavy, so it takes a couple of seconds to answer a load.
pub fn Pose.settled_toward(self, rest: Pose) -> Pose {
  claim has_settled(self, result, rest)

  Pose {
    depth: approach(@depth, rest.depth),
    east: approach(@east, rest.east),
    south: approach(@south, rest.south),
  }
}

// The step is rounded away from zero, so that the value reaches its goal exactly.
fn approach(value: Int, goal: Int) -> Int {
  gap = goal - value
  value + (if gap > 0 { gap.ceil_div(sluggishness) } else { gap.floor_div(sluggishness) })
}
