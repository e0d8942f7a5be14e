// Heaps slide downhill, and the sea takes whatever reaches it.
import ./balance { Pose }
import ./hoard { Hoard }
import ./island { Plot, centimeter }

// Each coin makes its plot's heap this much taller.
pub const coin_thickness = 10_000

// A heap stays put until its top is more than this far above a neighbor's.
const steepest_step = 85 * centimeter

pub data Slip { from: Size, to: Size, coins: Int }
pub data Loss { plot: Size, coins: Int }

// How far the top of a plot's heap is above the sea. Measuring from the sea lets a tilt start a
// slide.
fn summit(plots: [Plot], pose: Pose, heaps: [Int], plot: Size) -> Int {
  pose.clearance(plots[plot]) + heaps[plot] * coin_thickness
}

// The coins that are about to slip off one heap, if it's too steep.
fn slip_from(plots: [Plot], pose: Pose, heaps: [Int], from: Size) -> Slip? {
  claim if result is some(slip) {
    slip.from == from
      and 0 < slip.coins <= heaps[from]
      and plots[from].neighbors.has(slip.to)
      and not plots[slip.to].is_built_on
      and summit(plots, pose, heaps, slip.to) < summit(plots, pose, heaps, from)
  }

  if heaps[from] <= 0 { return none }
  open = plots[from].neighbors.filter(plot => not plots[plot].is_built_on)
  to = try open.min_by(plot => summit(plots, pose, heaps, plot))
  excess = summit(plots, pose, heaps, from) - summit(plots, pose, heaps, to) - steepest_step
  if excess <= 0 { return none }

  // Several heaps may slip onto one plot at once, so each gives only part of its excess.
  share = excess.ceil_div(4 * coin_thickness)
  Slip { from, to, coins: min(share, heaps[from]) }
}

// Lets every heap slide for one tick. All the slips are chosen before any is made, so that no
// direction is favored by the order of the plots.
pub fn slide(plots: [Plot], pose: Pose, edit hoard: Hoard) -> List<Slip> {
  claim hoard.poured == old hoard.poured and hoard.lost == old hoard.lost

  var slips = List<Slip>()
  for from in 0..plots.size {
    if slip_from(plots, pose, hoard.heaps, from) is some(slip) { slips.push(slip) }
  }

  for slip in slips { hoard.shift(slip.from, slip.to, slip.coins) }

  slips
}

// Loses the coins that are under water, and those on the rim, which fall off even if it's dry.
pub fn wash(plots: [Plot], pose: Pose, edit hoard: Hoard) -> List<Loss> {
  require hoard.heaps.size == plots.size
  claim hoard.poured == old hoard.poured and hoard.heaps.size == plots.size
  claim hoard.lost == old hoard.lost + result.sum(loss => loss.coins)
  claim every i in 0..plots.size {
    is_safe = pose.clearance(plots[i]) > 0 and not plots[i].is_on_rim()
    hoard.heaps[i] == (if is_safe { (old hoard.heaps)[i] } else { 0 })
  }

  var losses = List<Loss>()
  for i, plot in plots {
    if hoard.heaps[i] > 0 and (pose.clearance(plot) <= 0 or plot.is_on_rim()) {
      losses.push(Loss { plot: i, coins: hoard.heaps[i] })
      hoard.lose(i)
    }
  }

  losses
}
