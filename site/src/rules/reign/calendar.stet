// The years: what each demands, how long it lasts, and the record of how it closed.
part of reign

pub const year_ticks = 15 * ticks_per_second
const feast_ticks = 75

// The calendar waits for the first pour. If a year's time runs out, the deposit is overdue, and the
// duke all but stops the chute and pours the rest himself. A feast lets the island settle before
// the next year. `speed` is how many steps the chute flies in a tick.
pub table Phase | speed: Int {
  waiting       | 6
  collecting    | 6
  overdue       | 1
  feasting      | 6
  ended         | 0
}

// How things stood when a year closed, or when the flood cut it short.
pub data Reckoning { year: Int, fortune: Int, lost: Int, pose: Pose }

// The first year demands 1,000 coins, and each year 500 more.
spec fn deposit(year: Int) -> Int { 1000 + 500 * (year - 1) }

pub fn deposit_for(year: Int) -> Int {
  claim result == deposit(year)

  500 * (year + 1)
}

pub proof fn deposits_grow(year: Int) {
  require 1 <= year < 1_000_000_000
  claim 0 < deposit_for(year) < deposit_for(year + 1)
}

pub fn Reign.owed(self) -> Int {
  claim result == max(0, range_list(1, @year + 1).sum(year => deposit(year)) - @hoard.heaps.sum())

  max(0, @demanded - @hoard.fortune())
}

spec data Calendar { year: Int, phase: Phase, ticks_left: Int }

spec fn calendar(reign: Reign) -> Calendar {
  Calendar { year: reign.year, phase: reign.phase, ticks_left: reign.ticks_left }
}

// The calendar one tick later, if no door floods.
spec fn turned(was: Calendar, is_held: Bool, is_paid: Bool) -> Calendar {
  match was.phase {
    :waiting if not is_held => was
    :waiting | :collecting | :overdue if is_paid => Calendar {
      ..was,
      phase: :feasting,
      ticks_left: feast_ticks,
    }
    :collecting if was.ticks_left == 1 => Calendar { ..was, phase: :overdue, ticks_left: 0 }
    :waiting | :collecting => Calendar { ..was, phase: :collecting, ticks_left: was.ticks_left - 1 }
    :feasting if was.ticks_left == 1 => Calendar {
      year: was.year + 1,
      phase: :collecting,
      ticks_left: year_ticks,
    }
    :feasting => Calendar { ..was, ticks_left: was.ticks_left - 1 }
    :overdue | :ended => was
  }
}

spec fn turns_the_calendar(before: Reign, after: Reign, is_held: Bool) -> Bool {
  if after.phase == :ended { return after.year == before.year }
  calendar(after) == turned(calendar(before), is_held, after.hoard.heaps.sum() >= before.demanded)
}

// The duke never takes the lever from a player who has paid.
spec fn spares_a_paid_player(after: Reign) -> Bool {
  after.phase != :overdue or after.hoard.heaps.sum() < after.demanded
}

spec fn is_true_to(reckoning: Reckoning, hoard: Hoard, pose: Pose) -> Bool {
  reckoning.fortune == hoard.heaps.sum() and reckoning.lost == hoard.lost and reckoning.pose == pose
}

// A reckoning is true when it's made, and is never rewritten.
spec fn reckons_truly(before: Reign, after: Reign) -> Bool {
  before.reckonings.is_prefix_of(after.reckonings)
    and if after.year > before.year {
      is_true_to(after.reckonings[before.year - 1], after.hoard, after.pose)
    }
}

fn Reign.keep_calendar(edit self) {
  is_paid = @owed() == 0
  if @phase is :collecting | :feasting { @ticks_left -= 1 }

  match @phase {
    :collecting | :overdue if is_paid => (@phase, @ticks_left) = (Phase.feasting, feast_ticks)
    :collecting if @ticks_left == 0 => @phase = :overdue
    :feasting if @ticks_left == 0 => {
      @reckonings.push(reckon(@year, @hoard, @pose))
      @year += 1
      @taken_back = 0
      @demanded += deposit_for(@year)
      @bargain = offer(@island, @pose, @hoard.heaps, deposit_for(@year))
      (@phase, @ticks_left) = (Phase.collecting, year_ticks)
    }
    else => {}
  }

  if @phase != :collecting { @last_pour = none }
}

fn reckon(year: Int, hoard: Hoard, pose: Pose) -> Reckoning {
  Reckoning { year, fortune: hoard.fortune(), lost: hoard.lost, pose }
}
