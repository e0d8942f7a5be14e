// Heaps slide downhill, and the sea takes whatever reaches it.
import ./balance { Pose, above_sea }
import ./hoard { Hoard }
import ./island { Plot, centimeter }

// Each coin makes its plot's heap this much taller.
pub const coin_thickness = 10_000

// A heap stays put until its top is more than this far above a neighbor's.
const steepest_step = 85 * centimeter

pub data Slip { from: Size, to: Size, coins: Int }
pub data Loss { plot: Size, coins: Int }

// How far the top of a plot's heap is above the sea. Measuring from the sea lets a tilt start a
// slide.
spec fn top(plot: Plot, pose: Pose, coins: Int) -> Int {
  above_sea(pose, plot) + coins * coin_thickness
}

fn summit(plots: [Plot], pose: Pose, heaps: [Int], plot: Size) -> Int {
  claim result == top(plots[plot], pose, heaps[plot])

  pose.clearance(plots[plot]) + heaps[plot] * coin_thickness
}

// A slip takes some of a heap to the lowest of its open neighbors, down a step that's too steep.
spec fn is_downhill(plots: [Plot], pose: Pose, heaps: [Int], slip: Slip) -> Bool {
  if heaps.size != plots.size or slip.from >= plots.size or slip.to >= plots.size { return false }
  high = top(plots[slip.from], pose, heaps[slip.from])
  low = top(plots[slip.to], pose, heaps[slip.to])

  0 < slip.coins <= heaps[slip.from]
    and plots[slip.from].neighbors.has(slip.to)
    and not plots[slip.to].is_built_on
    and high - low > steepest_step
    and not has_neighbor_below(plots, pose, heaps, slip.from, low)
    // It doesn't overshoot, and leave the heap that it joins taller than the one that it left.
    and low + slip.coins * coin_thickness < high - slip.coins * coin_thickness
}

spec fn has_neighbor_below(
  plots: [Plot],
  pose: Pose,
  heaps: [Int],
  from: Int,
  height: Int,
) -> Bool {
  require heaps.size == plots.size and 0 <= from < plots.size

  any to in plots[from].neighbors {
    to < plots.size and not plots[to].is_built_on and top(plots[to], pose, heaps[to]) < height
  }
}

spec fn is_too_steep(plots: [Plot], pose: Pose, heaps: [Int], from: Int) -> Bool {
  require heaps.size == plots.size and 0 <= from < plots.size

  brink = top(plots[from], pose, heaps[from]) - steepest_step
  heaps[from] > 0 and has_neighbor_below(plots, pose, heaps, from, brink)
}

// Every slip goes downhill, and each heap that's too steep has just one.
pub spec fn are_slips_of(plots: [Plot], pose: Pose, heaps: [Int], slips: [Slip]) -> Bool {
  heaps.size == plots.size
    and every slip in slips { is_downhill(plots, pose, heaps, slip) }
    and every from in 0..plots.size {
      slips.count(slip => slip.from == from)
        == (if is_too_steep(plots, pose, heaps, from) { 1 } else { 0 })
    }
}

// The coins that these slips bring to a plot, less those that they take from it.
pub spec fn net_gain(slips: [Slip], plot: Int) -> Int {
  slips.sum(
    slip => (if slip.to == plot { slip.coins } else { 0 })
      - (if slip.from == plot { slip.coins } else { 0 })
  )
}

// The coins that are about to slip off one heap, if it's too steep.
fn slip_from(plots: [Plot], pose: Pose, heaps: [Int], from: Size) -> Slip? {
  require heaps.size == plots.size and from < plots.size
  claim (result is not none) == is_too_steep(plots, pose, heaps, from)
  claim if result is some(slip) { slip.from == from and is_downhill(plots, pose, heaps, slip) }

  if heaps[from] <= 0 { return none }
  open = plots[from].neighbors.filter(plot => not plots[plot].is_built_on)
  to = try open.min_by(plot => summit(plots, pose, heaps, plot))
  excess = summit(plots, pose, heaps, from) - summit(plots, pose, heaps, to) - steepest_step
  if excess <= 0 { return none }

  // Several heaps may slip onto one plot at once, so each gives only part of its excess.
  share = excess.ceil_div(4 * coin_thickness)
  Slip { from, to, coins: min(share, heaps[from]) }
}

// Lets every heap slide for one tick. All the slips are chosen before any is made, so that no
// direction is favored by the order of the plots.
pub fn slide(plots: [Plot], pose: Pose, edit hoard: Hoard) -> List<Slip> {
  require hoard.heaps.size == plots.size
  claim hoard.poured == old hoard.poured and hoard.lost == old hoard.lost
  claim are_slips_of(plots, pose, old hoard.heaps, result)

  // Those slips are made, and no other coin moves.
  claim hoard.heaps.size == plots.size
  claim every i in 0..plots.size { hoard.heaps[i] == (old hoard.heaps)[i] + net_gain(result, i) }

  var slips = List<Slip>()
  for from in 0..plots.size {
    invariant every i in 0..plots.size {
      slips.count(slip => slip.from == i)
        == (if i < from and is_too_steep(plots, pose, hoard.heaps, i) { 1 } else { 0 })
    }

    if slip_from(plots, pose, hoard.heaps, from) is some(slip) { slips.push(slip) }
  }

  for slip in slips { hoard.shift(slip.from, slip.to, slip.coins) }

  slips
}

pub spec fn is_safe(plot: Plot, pose: Pose) -> Bool {
  above_sea(pose, plot) > 0 and plot.neighbors.size >= 6
}

// Loses the coins that are under water, and those on the rim, which fall off even if it's dry.
pub fn wash(plots: [Plot], pose: Pose, edit hoard: Hoard) -> List<Loss> {
  require hoard.heaps.size == plots.size
  claim hoard.poured == old hoard.poured and hoard.heaps.size == plots.size
  claim hoard.lost == old hoard.lost + result.sum(loss => loss.coins)
  claim every i in 0..plots.size {
    hoard.heaps[i] == (if is_safe(plots[i], pose) { (old hoard.heaps)[i] } else { 0 })
  }

  var losses = List<Loss>()
  for i, plot in plots {
    if hoard.heaps[i] > 0 and (pose.clearance(plot) <= 0 or plot.is_on_rim()) {
      losses.push(Loss { plot: i, coins: hoard.heaps[i] })
      hoard.lose(i)
    }
  }

  losses
}
