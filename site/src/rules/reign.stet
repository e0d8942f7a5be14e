// One whole game. It moves in ticks, whose only input is whether the button is held. Between them,
// a pour may be taken back. Each part has one side of a tick: what's claimed of it, and its code.
import ./balance { Balloon, Pose, above_sea, has_settled, resting_pose }
import ./bargain { Bargain, count_field, field_coins, is_lowest, offer }
import ./chute
import ./hoard { Hoard }
import ./island { Cottage, Island }
import ./pour { Pour, count_tick, is_among, net_share, stays_among }
import ./shore { is_at, is_out_at_sea, waterline }
import ./slides { Loss, Slip, are_slips_of, is_safe, net_gain }

part reign/calendar, reign/coins, reign/bargains, reign/last_pour

pub const ticks_per_second = 30

// What happened in one tick, for the page to show.
pub data Events { poured: Int = 0, slips: List<Slip> = [], losses: List<Loss> = [] }

pub type Reign {
  pub readonly island: Frozen<Island>,
  pub readonly hoard: Hoard,
  pub readonly pose: Pose = Pose {},
  pub readonly phase: Phase = :waiting,
  pub readonly year: Int = 1,
  // The deposits of all the years so far. Coins that are lost have to be made good.
  pub readonly demanded: Int = deposit_for(1),
  pub readonly ticks_left: Int = year_ticks,
  pub readonly chute_steps: Int = 0,
  pub readonly reckonings: List<Reckoning> = [],
  // This year's bargain, which is kept after it has closed.
  pub readonly bargain: Bargain? = none,
  pub readonly balloons: List<Balloon> = [],
  // The player's last pour, until it's taken back or the year's collecting stops.
  pub readonly last_pour: Pour? = none,
  // The coins that have been taken back this year. The year's turn is unused while this is 0.
  pub readonly taken_back: Int = 0,
}
  claim @year >= 1
  claim @demanded == range_list(1, @year + 1).sum(year => deposit(year))
  // A year and a feast always have time left to run out.
  claim match @phase {
    :waiting => @year == 1 and @ticks_left == year_ticks and @hoard.poured == 0
    :collecting => 0 < @ticks_left <= year_ticks
    :feasting => 0 < @ticks_left <= feast_ticks
    :overdue => @ticks_left == 0
    :ended => true
  }
  // The reign is over exactly when the sea has reached a door.
  claim (@phase == :ended) == is_flooded(@island, @pose)
  // No coin that's under the sea is counted in the fortune.
  claim @hoard.heaps.size == @island.plots.size
  claim every i in 0..@island.plots.size {
    @hoard.heaps[i] == 0 or above_sea(@pose, @island.plots[i]) > 0
  }
  // No coin lies on a building or a doorstep.
  claim every i, plot in @island.plots { @hoard.heaps[i] == 0 or not plot.is_built_on }
  // Each finished year has one reckoning, and an ended reign's last one is how things stand.
  claim @reckonings.size == (if @phase == :ended { @year } else { @year - 1 })
  claim every i, past in @reckonings { past.year == i + 1 }
  claim if @phase == :ended { is_true_to(@reckonings[@year - 1], @hoard, @pose) }
  // Each year from the second has a bargain, for three tenths of its deposit.
  claim (@bargain is none) == (@year == 1 or @island.cottages.is_empty())
  claim if @bargain is some(offered) {
    offered.cottage.door < @island.plots.size and 10 * offered.price == 3 * deposit(@year)
  }
  // No year wins more than one balloon, and each lifts its year's price.
  claim every i, balloon in @balloons {
    2 <= balloon.year <= @year
      and (every earlier in @balloons[..i] { earlier.year < balloon.year })
      and 10 * balloon.lift == 3 * deposit(balloon.year)
      and balloon.cottage.door < @island.plots.size
  }
  // The last pour is this year's, and its coins are really in the island's heaps.
  claim if @last_pour is some(pour) {
    @phase == :collecting
      and 100 * pour.coins.poured == pour.ticks * deposit(@year)
      and pour.ticks_since >= 0
      and is_among(pour.coins.heaps, @hoard.heaps)
  }

spec fn is_flooded(island: Island, pose: Pose) -> Bool {
  any cottage in island.cottages { above_sea(pose, island.plots[cottage.door]) <= 0 }
}

fn has_wet_door(island: Island, pose: Pose) -> Bool {
  claim result == is_flooded(island, pose)

  island.cottages.any(cottage => pose.clearance(island.plots[cottage.door]) <= 0)
}

// A reign is over exactly when the line that's drawn has reached a door.
pub proof fn ends_at_the_waterline(reign: Reign) {
  claim if waterline(reign.island, reign.pose) returns line {
    (reign.phase == :ended) == any cottage in reign.island.cottages {
      is_at(line, cottage.door) or is_out_at_sea(reign.island, reign.pose, cottage.door)
    }
  }
}

pub fn Reign.new(take island: Island) -> Reign {
  require not has_wet_door(island, Pose {})
  claim result.phase == :waiting and result.pose == (Pose {}) and result.chute_steps == 0
  claim result.bargain is none and result.balloons.is_empty()

  Reign { hoard: Hoard(island.plots.size), island: Frozen.of(island) }
}

// How far a cottage's doorstep is above the sea.
pub fn Reign.margin(self, cottage: Cottage) -> Int {
  claim result == above_sea(@pose, @island.plots[cottage.door])

  @pose.clearance(@island.plots[cottage.door])
}

pub fn Reign.tick(edit self, is_held: Bool) -> ignorable Events {
  // The island settles, and the chute flies on.
  claim if old @phase == :ended { identical(self, old self) }
  claim identical(@island, old @island)
  claim @chute_steps == old @chute_steps + (old @phase).speed
  claim if old @phase != :ended {
    has_settled(old @pose, @pose, resting_pose(@island.plots, old @hoard.heaps, old @balloons))
  }

  // The coins
  claim pours_at_the_years_rate(old self, is_held, result)
  claim lands_slides_and_washes(old self, self, result)
  claim counts_every_coin(old self, self, result)

  // The last pour
  claim times_the_pour(old self, self, result)
  claim follows_the_pours_coins(old self, self, result)
  claim marks_a_winning_pour(old self, self, result)
  claim renews_the_turn_yearly(old self, self)

  // The bargain
  claim offers_once_a_year(old self, self)
  claim awards_what_is_won(old self, self)

  // The calendar
  claim turns_the_calendar(old self, self, is_held)
  claim spares_a_paid_player(self)
  claim reckons_truly(old self, self)

  if @phase == :ended { return Events {} }
  if @phase == :waiting and is_held { @phase = :collecting }
  poured = @flow(is_held)

  @pose = @pose.settled_toward(resting_pose(@island.plots, @hoard.heaps, @balloons))
  @chute_steps += @phase.speed

  landing: Size? = if poured == 0 {
    none
  } else {
    @island.open_plot_near(chute.aim(F64(@chute_steps)))
  }

  if landing is some(plot) { @hoard.pour(plot, poured) }
  spec unslid = @hoard.heaps
  slips = slides.slide(@island.plots, @pose, edit @hoard)
  losses = slides.wash(@island.plots, @pose, edit @hoard)

  if @phase == :collecting {
    count_tick(edit @last_pour, @island.plots.size, landing, poured)
  }

  if edit @last_pour is some(pour) {
    proof stays_among(@island.plots, @pose, pour.coins.heaps, unslid, slips)
    pour.follow(@island.plots, @pose, slips)
  }

  if has_wet_door(@island, @pose) {
    @phase = :ended
    @last_pour = none
    @reckonings.push(reckon(@year, @hoard, @pose))
  } else {
    // The bargain comes first, so that the tick that closes it can still win it.
    @judge_bargain()
    @keep_calendar()
  }

  Events { poured, slips, losses }
}
