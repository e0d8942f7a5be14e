// Ways of playing, for tests that need a whole reign.
import ./balance { resting_pose }
import ./chute
import ./isles { Isle }
import ./reign { Reign }

pub type Player = idle | greedy | tapping | careful | gambling

pub fn Player.holds(self, reign: Reign) -> Bool {
  if reign.phase == :waiting { return true }

  match self {
    :idle => false
    :greedy => true
    :tapping => reign.ticks_left % 16 < 8
    :careful => is_opposite_lowest_door(reign)
    :gambling => if reign.open_bargain() is some(offered) {
      degrees_from_aim(reign, reign.island.point(offered.cottage.door).bearing()) < 28.0
    } else {
      is_opposite_lowest_door(reign)
    }
  }
}

fn degrees_from_aim(reign: Reign, bearing: F64) -> F64 {
  apart = chute.aim(F64(reign.chute_steps)).bearing() - bearing
  ((apart + 180.0).floor_mod(360.0) - 180.0).abs()
}

// What counts as opposite gets wider as the year's time runs short.
fn is_opposite_lowest_door(reign: Reign) -> Bool {
  island = reign.island
  rest = resting_pose(island.plots, reign.hoard.heaps, reign.balloons)
  lowest = island.cottages.sorted_by(cottage => rest.clearance(island.plots[cottage.door]))[0].door
  apart = chute.aim(F64(reign.chute_steps)).bearing() - island.point(lowest).bearing()
  hurry = F64(reign.owed()) / F64(max(1, reign.flow(true) * reign.ticks_left))
  (apart.floor_mod(360.0) - 180.0).abs() < 30.0 + 200.0 * hurry
}

pub fn play_out(isle: Isle, player: Player) -> Reign {
  var reign = Reign(isle.island())
  while reign.phase != :ended { reign.tick(player.holds(reign)) }

  reign
}

// A way to flood each cottage: pour while the chute is within `spread` degrees of `bearing`. The
// Salter is missing, because the Chandler's door or the Pilot's always went under first.
pub table Victim | owner: Str | isle: Isle | bearing: F64 | spread: F64 {
  miller         | "Miller"   | :holm      | 20.0         | 70.0
  baker          | "Baker"    | :holm      | 140.0        | 130.0
  fisher         | "Fisher"   | :holm      | 180.0        | 130.0
  weaver         | "Weaver"   | :holm      | 240.0        | 130.0
  cooper         | "Cooper"   | :holm      | 320.0        | 100.0
  shepherd       | "Shepherd" | :ridge     | 55.0         | 80.0
  mason          | "Mason"    | :ridge     | 120.0        | 70.0
  tinker         | "Tinker"   | :ridge     | 240.0        | 155.0
  brewer         | "Brewer"   | :ridge     | 300.0        | 130.0
  chandler       | "Chandler" | :cove      | 40.0         | 100.0
  pilot          | "Pilot"    | :cove      | 120.0        | 70.0
  netter         | "Netter"   | :cove      | 190.0        | 100.0
  potter         | "Potter"   | :cove      | 260.0        | 155.0
  hermit         | "Hermit"   | :cove      | 300.0        | 130.0
}

// Half a second is two frames of a page test, so that one can make the same moves.
pub const ticks_per_move = 15

// Plays a reign against this cottage, and tells `on_move` whether the button is held for each move.
pub fn Victim.play_out(self, on_move: fn(Bool)) -> Reign {
  play_toward(@isle, @bearing, @spread, on_move)
}

pub fn play_toward(isle: Isle, bearing: F64, spread: F64, on_move: fn(Bool)) -> Reign {
  var reign = Reign(isle.island())
  while reign.phase != :ended {
    is_held = degrees_from_aim(reign, bearing) < spread
    on_move(is_held)
    for _ in 0..ticks_per_move { reign.tick(is_held) }
  }

  reign
}

// The ticks at which the button goes down and comes up, counted from an isle's first.
pub type Holds = List<(Int, Int)>

// This many seconds, in ticks.
pub fn seconds(count: F64) -> Int { (30.0 * count).to_int() else panic("too long a time") }

pub fn in_seconds(holds: [(F64, F64)]) -> Holds {
  holds.map(((down, up)) => (seconds(down), seconds(up)))
}

pub fn is_held_at(holds: Holds, tick: Int) -> Bool { holds.any(((down, up)) => down <= tick < up) }

// On Tuppence Holm, the Fisher wins a balloon in year 2.
pub const fisher_wins = in_seconds([(0, 4), (7, 8), (13, 14)])

// On Farthing Ridge, the Brewer wins two balloons, and the Tinker wins one and then floods.
pub const three_balloons = in_seconds([(0, 5), (8, 13), (18, 21), (28, 100)])

// Plays on the rules alone until `ticks` have passed. Z is pressed at each tick in `presses`.
pub fn play_holds(isle: Isle, holds: Holds, ticks: Int, presses: [Int] = []) -> Reign {
  var reign = Reign(isle.island())
  for tick in 0..=ticks {
    is_held = is_held_at(holds, tick)
    if presses.has(tick) { reign.take_back(is_held) }
    if tick < ticks { reign.tick(is_held) }
  }

  reign
}
