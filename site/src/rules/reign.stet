// One whole game. It moves in ticks, and its only input is whether the button is held.
import ./balance { Pose, above_sea, has_settled, resting_pose }
import ./chute
import ./hoard { Hoard }
import ./island { Cottage, Island }
import ./slides { Loss, Slip }

pub const ticks_per_second = 30
pub const year_ticks = 15 * ticks_per_second
const feast_ticks = 75

// A year's deposit takes this many ticks to pour, so a larger one also comes out faster.
const pouring_ticks = 100

// The calendar waits for the first pour. If a year's time runs out, the deposit is overdue, and the
// duke all but stops the chute and pours the rest himself. A feast lets the island settle before
// the next year. `speed` is how many steps the chute flies in a tick.
pub table Phase | speed: Int {
  waiting       | 6
  collecting    | 6
  overdue       | 1
  feasting      | 6
  ended         | 0
}

// How things stood when a year closed, or when the flood cut it short.
pub data Reckoning { year: Int, fortune: Int, lost: Int, pose: Pose }

// What happened in one tick, for the page to show.
pub data Events { poured: Int = 0, slips: List<Slip> = [], losses: List<Loss> = [] }

pub fn deposit_for(year: Int) -> Int { 500 * (year + 1) }

pub proof fn deposits_grow(year: Int) {
  require 1 <= year < 1_000_000_000
  claim 0 < deposit_for(year) < deposit_for(year + 1)
}

pub type Reign {
  pub readonly island: Frozen<Island>,
  pub readonly hoard: Hoard,
  pub readonly pose: Pose = Pose {},
  pub readonly phase: Phase = :waiting,
  pub readonly year: Int = 1,
  // The deposits of all the years so far. Coins that are lost have to be made good.
  pub readonly demanded: Int = deposit_for(1),
  pub readonly ticks_left: Int = year_ticks,
  pub readonly chute_steps: Int = 0,
  pub readonly reckonings: List<Reckoning> = [],
}
  claim @year >= 1
  // The reign is over exactly when the sea has reached a door.
  claim (@phase == :ended) == is_flooded(@island, @pose)
  // No coin that's under the sea is counted in the fortune.
  claim @hoard.heaps.size == @island.plots.size
  claim every i in 0..@island.plots.size {
    @hoard.heaps[i] == 0 or above_sea(@pose, @island.plots[i]) > 0
  }

spec fn is_flooded(island: Island, pose: Pose) -> Bool {
  any cottage in island.cottages { above_sea(pose, island.plots[cottage.door]) <= 0 }
}

fn has_wet_door(island: Island, pose: Pose) -> Bool {
  claim result == is_flooded(island, pose)

  island.cottages.any(cottage => pose.clearance(island.plots[cottage.door]) <= 0)
}

pub fn Reign.new(take island: Island) -> Reign {
  require not has_wet_door(island, Pose {})

  Reign { hoard: Hoard(island.plots.size), island: Frozen.of(island) }
}

pub fn Reign.owed(self) -> Int { max(0, @demanded - @hoard.fortune()) }

// How far a cottage's doorstep is above the sea.
pub fn Reign.margin(self, cottage: Cottage) -> Int { @pose.clearance(@island.plots[cottage.door]) }

pub fn Reign.tick(edit self, is_held: Bool) -> ignorable Events {
  claim if old @phase == :ended { identical(self, old self) }
  claim if old @phase != :ended {
    has_settled(old @pose, @pose, resting_pose(@island.plots, old @hoard.heaps))
  }

  // Nobody but the player pours, until a deposit is overdue.
  claim @hoard.poured == old @hoard.poured + result.poured
  claim if not is_held and old @phase != :overdue { result.poured == 0 }
  claim if is_held and old @phase is :waiting | :collecting { result.poured > 0 }

  // Nothing is lost but what the sea is seen to take.
  claim @hoard.lost == old @hoard.lost + result.losses.sum(loss => loss.coins)

  if @phase == :ended { return Events {} }
  if @phase == :waiting and is_held { @phase = :collecting }

  poured = @flow(is_held)
  @pose = @pose.settled_toward(resting_pose(@island.plots, @hoard.heaps))
  @chute_steps += @phase.speed
  if poured != 0 {
    @hoard.pour(@island.open_plot_near(chute.aim(F64(@chute_steps))), poured)
  }

  slips = slides.slide(@island.plots, @pose, edit @hoard)
  losses = slides.wash(@island.plots, @pose, edit @hoard)

  if has_wet_door(@island, @pose) {
    @phase = :ended
    @reckonings.push(@reckoning())
  } else {
    @keep_calendar()
  }

  Events { poured, slips, losses }
}

// How many coins come down the chute in a tick.
pub fn Reign.flow(self, is_held: Bool) -> Int {
  is_open = @phase == :overdue or (@phase == :collecting and is_held)
  if is_open { deposit_for(@year) / pouring_ticks } else { 0 }
}

fn Reign.keep_calendar(edit self) {
  if @phase is :collecting | :feasting { @ticks_left -= 1 }

  match @phase {
    :collecting | :overdue if @owed() == 0 => (@phase, @ticks_left) = (Phase.feasting, feast_ticks)
    :collecting if @ticks_left == 0 => @phase = :overdue
    :feasting if @ticks_left == 0 => {
      @reckonings.push(@reckoning())
      @year += 1
      @demanded += deposit_for(@year)
      (@phase, @ticks_left) = (Phase.collecting, year_ticks)
    }
    else => {}
  }
}

fn Reign.reckoning(self) -> Reckoning {
  Reckoning { year: @year, fortune: @hoard.fortune(), lost: @hoard.lost, pose: @pose }
}
