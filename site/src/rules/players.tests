// Ways of playing, for tests that need a whole reign.
import ./balance { resting_pose }
import ./chute
import ./isles { Isle }
import ./reign { Reign }

pub type Player = idle | greedy | tapping | careful

pub fn Player.holds(self, reign: Reign) -> Bool {
  if reign.phase == :waiting { return true }

  match self {
    :idle => false
    :greedy => true
    :tapping => reign.ticks_left % 16 < 8
    :careful => is_opposite_lowest_door(reign)
  }
}

// What counts as opposite gets wider as the year's time runs short.
fn is_opposite_lowest_door(reign: Reign) -> Bool {
  island = reign.island
  rest = resting_pose(island.plots, reign.hoard.heaps)
  lowest = island.cottages.sorted_by(cottage => rest.clearance(island.plots[cottage.door]))[0].door
  apart = chute.aim(F64(reign.chute_steps)).bearing() - island.point(lowest).bearing()
  hurry = F64(reign.owed()) / F64(max(1, reign.flow(true) * reign.ticks_left))
  (apart.floor_mod(360.0) - 180.0).abs() < 30.0 + 200.0 * hurry
}

pub fn play_out(isle: Isle, player: Player) -> Reign {
  var reign = Reign(isle.island())
  while reign.phase != :ended { reign.tick(player.holds(reign)) }

  reign
}
