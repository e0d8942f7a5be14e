// One whole game. It moves in ticks, whose only input is whether the button is held. Between them,
// a pour may be taken back.
import ./balance { Balloon, Pose, above_sea, has_settled, resting_pose }
import ./bargain { Bargain, count_field, field_coins, is_lowest, offer }
import ./chute
import ./hoard { Hoard }
import ./island { Cottage, Island }
import ./pour { Pour, add_to_pour, is_among, net_share, stays_among }
import ./shore { is_at, is_out_at_sea, waterline }
import ./slides { Loss, Slip, are_slips_of, is_safe, net_gain }

pub const ticks_per_second = 30
pub const year_ticks = 15 * ticks_per_second
const feast_ticks = 75

// A year's deposit takes this many ticks to pour, so a larger one also comes out faster.
const pouring_ticks = 100

// A pour can be taken back if it ran for no longer than this, and until this long after it.
const longest_undone_ticks = 30
const chance_ticks = 60

// The calendar waits for the first pour. If a year's time runs out, the deposit is overdue, and the
// duke all but stops the chute and pours the rest himself. A feast lets the island settle before
// the next year. `speed` is how many steps the chute flies in a tick.
pub table Phase | speed: Int {
  waiting       | 6
  collecting    | 6
  overdue       | 1
  feasting      | 6
  ended         | 0
}

// How things stood when a year closed, or when the flood cut it short.
pub data Reckoning { year: Int, fortune: Int, lost: Int, pose: Pose }

// What happened in one tick, for the page to show.
pub data Events { poured: Int = 0, slips: List<Slip> = [], losses: List<Loss> = [] }

// The first year demands 1,000 coins, and each year 500 more.
spec fn deposit(year: Int) -> Int { 1000 + 500 * (year - 1) }

pub fn deposit_for(year: Int) -> Int {
  claim result == deposit(year)

  500 * (year + 1)
}

pub proof fn deposits_grow(year: Int) {
  require 1 <= year < 1_000_000_000
  claim 0 < deposit_for(year) < deposit_for(year + 1)
}

pub type Reign {
  pub readonly island: Frozen<Island>,
  pub readonly hoard: Hoard,
  pub readonly pose: Pose = Pose {},
  pub readonly phase: Phase = :waiting,
  pub readonly year: Int = 1,
  // The deposits of all the years so far. Coins that are lost have to be made good.
  pub readonly demanded: Int = deposit_for(1),
  pub readonly ticks_left: Int = year_ticks,
  pub readonly chute_steps: Int = 0,
  pub readonly reckonings: List<Reckoning> = [],
  // This year's bargain, which is kept after it has closed.
  pub readonly bargain: Bargain? = none,
  pub readonly balloons: List<Balloon> = [],
  // The player's last pour, until it's taken back or the year's collecting stops.
  pub readonly last_pour: Pour? = none,
  // The coins that have been taken back this year. The year's turn is unused while this is 0.
  pub readonly taken_back: Int = 0,
}
  claim @year >= 1
  claim @demanded == range_list(1, @year + 1).sum(year => deposit(year))
  // A year and a feast always have time left to run out.
  claim match @phase {
    :waiting => @year == 1 and @ticks_left == year_ticks and @hoard.poured == 0
    :collecting => 0 < @ticks_left <= year_ticks
    :feasting => 0 < @ticks_left <= feast_ticks
    :overdue => @ticks_left == 0
    :ended => true
  }
  // The reign is over exactly when the sea has reached a door.
  claim (@phase == :ended) == is_flooded(@island, @pose)
  // No coin that's under the sea is counted in the fortune.
  claim @hoard.heaps.size == @island.plots.size
  claim every i in 0..@island.plots.size {
    @hoard.heaps[i] == 0 or above_sea(@pose, @island.plots[i]) > 0
  }
  // No coin lies on a building or a doorstep.
  claim every i, plot in @island.plots { @hoard.heaps[i] == 0 or not plot.is_built_on }
  // Each finished year has one reckoning, and an ended reign's last one is how things stand.
  claim @reckonings.size == (if @phase == :ended { @year } else { @year - 1 })
  claim every i, past in @reckonings { past.year == i + 1 }
  claim if @phase == :ended { is_true_to(@reckonings[@year - 1], @hoard, @pose) }
  // Each year from the second has a bargain, for three tenths of its deposit.
  claim (@bargain is none) == (@year == 1 or @island.cottages.is_empty())
  claim if @bargain is some(offered) {
    offered.cottage.door < @island.plots.size and 10 * offered.price == 3 * deposit(@year)
  }
  // No year wins more than one balloon, and each lifts its year's price.
  claim every i, balloon in @balloons {
    2 <= balloon.year <= @year
      and (every earlier in @balloons[..i] { earlier.year < balloon.year })
      and 10 * balloon.lift == 3 * deposit(balloon.year)
      and balloon.cottage.door < @island.plots.size
  }
  // The last pour is this year's, and its coins are really in the island's heaps.
  claim if @last_pour is some(pour) {
    @phase == :collecting
      and 100 * pour.coins.poured == pour.ticks * deposit(@year)
      and pour.ticks_since >= 0
      and is_among(pour.coins.heaps, @hoard.heaps)
  }

spec fn is_true_to(reckoning: Reckoning, hoard: Hoard, pose: Pose) -> Bool {
  reckoning.fortune == hoard.heaps.sum() and reckoning.lost == hoard.lost and reckoning.pose == pose
}

spec fn is_flooded(island: Island, pose: Pose) -> Bool {
  any cottage in island.cottages { above_sea(pose, island.plots[cottage.door]) <= 0 }
}

fn has_wet_door(island: Island, pose: Pose) -> Bool {
  claim result == is_flooded(island, pose)

  island.cottages.any(cottage => pose.clearance(island.plots[cottage.door]) <= 0)
}

// A reign is over exactly when the line that's drawn has reached a door.
pub proof fn ends_at_the_waterline(reign: Reign) {
  claim if waterline(reign.island, reign.pose) returns line {
    (reign.phase == :ended) == any cottage in reign.island.cottages {
      is_at(line, cottage.door) or is_out_at_sea(reign.island, reign.pose, cottage.door)
    }
  }
}

pub fn Reign.new(take island: Island) -> Reign {
  require not has_wet_door(island, Pose {})
  claim result.phase == :waiting and result.pose == (Pose {}) and result.chute_steps == 0
  claim result.bargain is none and result.balloons.is_empty()

  Reign { hoard: Hoard(island.plots.size), island: Frozen.of(island) }
}

pub fn Reign.owed(self) -> Int {
  claim result == max(0, range_list(1, @year + 1).sum(year => deposit(year)) - @hoard.heaps.sum())

  max(0, @demanded - @hoard.fortune())
}

// How far a cottage's doorstep is above the sea.
pub fn Reign.margin(self, cottage: Cottage) -> Int {
  claim result == above_sea(@pose, @island.plots[cottage.door])

  @pose.clearance(@island.plots[cottage.door])
}

// Whether this year's bargain has been won.
pub fn Reign.has_won(self) -> Bool {
  claim result == any balloon in @balloons { balloon.year == @year }

  @balloons.any(balloon => balloon.year == @year)
}

// This year's bargain, for as long as it can still be won.
pub fn Reign.open_bargain(self) -> read Bargain? {
  if @phase == :collecting and not @has_won() { @bargain } else { none }
}

pub fn Reign.balloons_on(self, cottage: Cottage) -> List<Balloon> {
  @balloons.filter(balloon => balloon.cottage.door == cottage.door)
}

// The coins that a cottage's balloons lift between them.
pub fn Reign.lift(self, cottage: Cottage) -> Int {
  claim result == @balloons.sum(it => if it.cottage.door == cottage.door { it.lift } else { 0 })

  @balloons_on(cottage).sum(balloon => balloon.lift)
}

spec data Calendar { year: Int, phase: Phase, ticks_left: Int }

spec fn calendar(reign: Reign) -> Calendar {
  Calendar { year: reign.year, phase: reign.phase, ticks_left: reign.ticks_left }
}

// The calendar one tick later, if no door floods.
spec fn turned(was: Calendar, is_held: Bool, is_paid: Bool) -> Calendar {
  match was.phase {
    :waiting if not is_held => was
    :waiting | :collecting | :overdue if is_paid => Calendar {
      ..was,
      phase: :feasting,
      ticks_left: feast_ticks,
    }
    :collecting if was.ticks_left == 1 => Calendar { ..was, phase: :overdue, ticks_left: 0 }
    :waiting | :collecting => Calendar { ..was, phase: :collecting, ticks_left: was.ticks_left - 1 }
    :feasting if was.ticks_left == 1 => Calendar {
      year: was.year + 1,
      phase: :collecting,
      ticks_left: year_ticks,
    }
    :feasting => Calendar { ..was, ticks_left: was.ticks_left - 1 }
    :overdue | :ended => was
  }
}

spec fn with_coins(heaps: [Int], plot: Int, coins: Int) -> [Int] {
  range_list(0, heaps.size).map(i => heaps[i] + (if i == plot { coins } else { 0 }))
}

spec fn is_met(offered: Bargain, reign: Reign) -> Bool {
  coins = field_coins(reign.island.plots, reign.hoard.heaps, offered.cottage.door)
  coins - offered.coins_at_start >= offered.price
}

spec fn prize(offered: Bargain, year: Int) -> Balloon {
  Balloon { year, cottage: offered.cottage, lift: offered.price }
}

// The pour that a tick which lets out `poured` coins adds to or follows, unless it begins a new
// one.
spec fn carried_on(last: Pour?, poured: Int) -> Pour? {
  if last is some(pour) and (poured == 0 or pour.ticks_since == 0) { last } else { none }
}

pub fn Reign.tick(edit self, is_held: Bool) -> ignorable Events {
  claim if old @phase == :ended { identical(self, old self) }
  claim identical(@island, old @island)
  claim @chute_steps == old @chute_steps + (old @phase).speed
  claim if old @phase != :ended {
    has_settled(old @pose, @pose, resting_pose(@island.plots, old @hoard.heaps, old @balloons))
  }

  // Nobody but the player pours until a deposit is overdue, and nobody pours during a feast. An
  // open chute lets out a hundredth of the year's deposit.
  claim @hoard.poured == old @hoard.poured + result.poured
  spec is_open = old @phase == :overdue or (is_held and old @phase is :waiting | :collecting)
  claim 100 * result.poured == (if is_open { deposit(old @year) } else { 0 })

  claim if @phase == :ended {
    @year == old @year
  } else {
    calendar(self) == turned(calendar(old self), is_held, @hoard.heaps.sum() >= old @demanded)
  }

  // The duke never takes the lever from a player who has paid.
  claim if @phase == :overdue { @hoard.heaps.sum() < @demanded }

  // A reckoning is true when it's made, and is never rewritten.
  claim (old @reckonings).is_prefix_of(@reckonings)
  claim if @year > old @year { is_true_to(@reckonings[old @year - 1], @hoard, @pose) }

  // The lowest cottager makes the offer as a year begins, and it stays the same all year.
  claim if @year == old @year { identical(@bargain, old @bargain) }
  claim if @year > old @year and @bargain is some(offered) {
    is_lowest(@island, @pose, offered.cottage)
      and offered.coins_at_start == field_coins(@island.plots, @hoard.heaps, offered.cottage.door)
  }

  // A balloon is won just when a tick of the year's own time ends with the price in the field and
  // every door dry, unless the year has won one already. None is ever taken away.
  spec can_win = old @phase == :collecting
    and every balloon in old @balloons { balloon.year != old @year }
  claim (old @balloons).is_prefix_of(@balloons)
  claim if can_win
      and @phase != :ended
      and old @bargain is some(offered)
      and is_met(offered, self) {
    @balloons.size == (old @balloons).size + 1
      and identical(@balloons[@balloons.size - 1], prize(offered, old @year))
  } else {
    identical(@balloons, old @balloons)
  }

  // The coins land under the chute, then the heaps slide, and then the sea takes its share.
  claim if old @phase != :ended {
    landed = if result.poured == 0 {
      (old @hoard.heaps)[..]
    } else {
      landing = @island.open_plot_near(chute.aim(F64(@chute_steps)))
      with_coins(old @hoard.heaps, landing, result.poured)
    }

    are_slips_of(@island.plots, @pose, landed, result.slips) and every i, plot in @island.plots {
      @hoard.heaps[i]
        == (if is_safe(plot, @pose) { landed[i] + net_gain(result.slips, i) } else { 0 })
    }
  }

  // Nothing is lost but what the sea is seen to take.
  claim @hoard.lost == old @hoard.lost + result.losses.sum(loss => loss.coins)

  // Only a new year brings a new turn to take a pour back.
  claim @taken_back == (if @year == old @year { old @taken_back } else { 0 })

  // A pour is an unbroken run of ticks that let coins out. Paying, falling overdue or a flood
  // leaves none to take back.
  claim (@last_pour is none)
    == (@phase != :collecting or (old @last_pour is none and result.poured == 0))
  claim if @last_pour is some(pour) {
    was = carried_on(old @last_pour, result.poured)
    pour.coins.poured == (was?.coins.poured else 0) + result.poured
      and pour.ticks == (was?.ticks else 0) + (if result.poured == 0 { 0 } else { 1 })
      and pour.ticks_since == (if result.poured == 0 { (was?.ticks_since else 0) + 1 } else { 0 })
  }

  // Its coins land under the chute, slip first, and are lost with the heaps that they're in.
  claim if @last_pour is some(pour) {
    lay = if carried_on(old @last_pour, result.poured) is some(was) {
      was.coins.heaps[..]
    } else {
      range_list(0, @island.plots.size).map(_ => 0)
    }

    landed = if result.poured == 0 {
      lay
    } else {
      with_coins(lay, @island.open_plot_near(chute.aim(F64(@chute_steps))), result.poured)
    }

    every i, plot in @island.plots {
      pour.coins.heaps[i]
        == (if is_safe(plot, @pose) { landed[i] + net_share(result.slips, landed, i) } else { 0 })
    }
  }

  // It has won a balloon once one is won with any of its coins in the field.
  claim if @last_pour is some(pour) {
    wins_now = @balloons.size > (old @balloons).size
      and @bargain is some(offered)
      and field_coins(@island.plots, pour.coins.heaps, offered.cottage.door) > 0
    pour.has_won == (wins_now or (carried_on(old @last_pour, result.poured)?.has_won else false))
  }

  if @phase == :ended { return Events {} }
  if @phase == :waiting and is_held { @phase = :collecting }

  poured = @flow(is_held)
  @pose = @pose.settled_toward(resting_pose(@island.plots, @hoard.heaps, @balloons))
  @chute_steps += @phase.speed
  if poured != 0 {
    plot = @island.open_plot_near(chute.aim(F64(@chute_steps)))
    @hoard.pour(plot, poured)
    if @phase == :collecting {
      add_to_pour(edit @last_pour, @island.plots.size, plot, poured)
    }
  } else if edit @last_pour is some(pour) {
    pour.ticks_since += 1
  }

  spec unslid = @hoard.heaps
  slips = slides.slide(@island.plots, @pose, edit @hoard)
  losses = slides.wash(@island.plots, @pose, edit @hoard)
  if edit @last_pour is some(pour) {
    proof stays_among(@island.plots, @pose, pour.coins.heaps, unslid, slips)
    pour.follow(@island.plots, @pose, slips)
  }

  if has_wet_door(@island, @pose) {
    @phase = :ended
    @last_pour = none
    @reckonings.push(reckon(@year, @hoard, @pose))
  } else {
    // The bargain comes first, so that the tick that closes it can still win it.
    @judge_bargain()
    @keep_calendar()
  }

  Events { poured, slips, losses }
}

spec fn may_take_back(reign: Reign, is_held: Bool) -> Bool {
  reign.taken_back == 0
    and not is_held
    and reign.last_pour is some(pour)
    and pour.ticks <= 30
    and pour.ticks_since <= 60
    and not pour.has_won
    and pour.coins.heaps.sum() > 0
}

// There's nothing to take back if the sea has had the whole pour.
pub fn Reign.can_take_back(self, is_held: Bool) -> Bool {
  claim result == may_take_back(self, is_held)

  pour = @last_pour else return false
  is_in_time = not is_held and pour.ticks_since <= chance_ticks
  is_undoable = pour.ticks <= longest_undone_ticks and not pour.has_won
  @taken_back == 0 and is_in_time and is_undoable and pour.coins.fortune() > 0
}

// Takes back what's left of the last pour, if that's allowed.
pub fn Reign.take_back(edit self, is_held: Bool) {
  claim if may_take_back(old self, is_held) and old @last_pour is some(pour) {
    @taken_back == pour.coins.poured - pour.coins.lost
      and @hoard.poured == old @hoard.poured - @taken_back
      and @hoard.heaps.sum() == (old @hoard.heaps).sum() - @taken_back
      and every i, heap in @hoard.heaps { heap == (old @hoard.heaps)[i] - pour.coins.heaps[i] }
  } else {
    identical(self, old self)
  }

  // The clock, the chute, the tilt, the bargain and the balloons stay as they are, as do the
  // losses.
  claim identical(self, Reign {
    ..old self,
    hoard: @hoard,
    last_pour: @last_pour,
    taken_back: @taken_back,
  })

  claim @hoard.lost == old @hoard.lost

  // Coins come back once a year at most, and never more than the pour let out.
  spec let_out = (old @last_pour)?.coins.poured else 0
  claim @hoard == old @hoard or (old @taken_back == 0 and @taken_back > 0)
  claim 0 <= old @hoard.poured - @hoard.poured <= let_out

  if @can_take_back(is_held) and @last_pour.take() is some(pour) {
    @hoard.take_back(pour.coins.heaps)
    @taken_back = pour.coins.fortune()
  }
}

// How many coins come down the chute in a tick.
pub fn Reign.flow(self, is_held: Bool) -> Int {
  is_open = @phase == :overdue or (@phase == :collecting and is_held)
  if is_open { deposit_for(@year) / pouring_ticks } else { 0 }
}

fn Reign.judge_bargain(edit self) {
  offered = @open_bargain() else return
  if offered.gain(@island.plots, @hoard.heaps) >= offered.price {
    door = offered.cottage.door
    @balloons.push(Balloon { year: @year, cottage: offered.cottage, lift: offered.price })

    // The last pour has a part in the win if any of its coins lie in the field.
    if edit @last_pour is some(pour) {
      if count_field(@island.plots, pour.coins.heaps, door) > 0 { pour.has_won = true }
    }
  }
}

fn Reign.keep_calendar(edit self) {
  is_paid = @owed() == 0
  if @phase is :collecting | :feasting { @ticks_left -= 1 }

  match @phase {
    :collecting | :overdue if is_paid => (@phase, @ticks_left) = (Phase.feasting, feast_ticks)
    :collecting if @ticks_left == 0 => @phase = :overdue
    :feasting if @ticks_left == 0 => {
      @reckonings.push(reckon(@year, @hoard, @pose))
      @year += 1
      @taken_back = 0
      @demanded += deposit_for(@year)
      @bargain = offer(@island, @pose, @hoard.heaps, deposit_for(@year))
      (@phase, @ticks_left) = (Phase.collecting, year_ticks)
    }
    else => {}
  }

  if @phase != :collecting { @last_pour = none }
}

fn reckon(year: Int, hoard: Hoard, pose: Pose) -> Reckoning {
  Reckoning { year, fortune: hoard.fortune(), lost: hoard.lost, pose }
}
