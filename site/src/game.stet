// The game's state, and the clock that drives it.
import ./presses/grips
import ./presses/keys
import ./presses/waits
import ./rules/isles { Isle }
import ./rules/reign { Events, Reign, ticks_per_second }
import ./saved

// After a longer gap between frames, the game slows down and doesn't jump.
const longest_frame_seconds = 0.25

// The news tells of the coins that came back for this long.
const telling_ticks = 3 * ticks_per_second

pub var isle = Isle.holm
pub var reign = Reign(Isle.holm.island())
pub var is_paused = false
pub var shows_map = false
pub var is_best_yet = false

// The isle that was chosen, while the page asks whether to give up the reign for it.
pub var proposed_isle: Isle? = none

// The part of a tick that has passed since the last whole one.
var spare_ticks = 0.0

var ticks_since_taking_back = 0

pub live is_pouring = not @is_paused and @reign.flow(grips.is_held) > 0
pub live can_take_back = not @is_paused and @reign.can_take_back(grips.is_pressed)
pub live has_just_taken_back = @reign.taken_back > 0 and @ticks_since_taking_back < telling_ticks

// The flood stays on the screen for a moment, so that the player sees where it happened.
task finish_reign {
  run while @reign.phase == :ended

  @is_best_yet = @reign.hoard.fortune() > saved.best_fortune(@isle)
  saved.record(@isle, @reign.hoard.fortune())
  await sleep(3s)
  @shows_map = true
}

// A key that's let go in another window is never reported, and the duke shouldn't pour unwatched.
task stop_on_leaving {
  loop {
    await Window.wait_for(["blur", "visibilitychange"])
    if @reign.phase == :waiting { grips.let_go_of_all() } else { pause() }
  }
}

// Begins a new reign, unless that would cost the player this one. Then it only asks.
pub fn choose(chosen: Isle) {
  claim (start called) == (old @reign.phase is :waiting | :ended)

  if @reign.phase is :waiting | :ended {
    start(chosen)
  } else {
    pause()
    @proposed_isle = chosen
    waits.start_question_wait()
  }
}

pub fn give_up() {
  if @proposed_isle is some(chosen) { start(chosen) }
}

pub fn keep_reign() { @proposed_isle = none }

fn start(chosen: Isle) {
  @isle = chosen
  @proposed_isle = none
  @reign = Reign(chosen.island())
  @shows_map = false
  grips.let_go_of_all()
  begin_play()
}

pub fn pause() {
  @is_paused = @reign.phase != :ended
  grips.let_go_of_all()
}

// No time may pass while the page asks whether to give up the reign.
pub fn resume_unless_asking() {
  if @proposed_isle is none { begin_play() }
}

// Hands the player a new reign or a paused one, with the controls set for pouring.
fn begin_play() {
  @is_paused = false
  waits.start_pouring_wait()
  keys.give_space_to_chute()
}

pub fn take_back() {
  if not @can_take_back { return }
  @reign.take_back(grips.is_pressed)
  @ticks_since_taking_back = 0
}

// Moves the game on, and returns what happened in each tick.
pub fn advance(seconds: F64) -> List<Events> {
  if @is_paused { return [] }

  var happened = List<Events>()
  @spare_ticks += min(seconds, longest_frame_seconds) * F64(ticks_per_second)
  while @spare_ticks >= 1.0 {
    @spare_ticks -= 1.0
    is_pressed = grips.begin_tick()
    happened.push(@reign.tick(is_pressed))
    @ticks_since_taking_back += 1
  }

  happened
}

// How far the chute has flown, counting the time since the last tick so that it moves smoothly.
pub fn chute_steps() -> F64 {
  F64(@reign.chute_steps) + @spare_ticks * F64(@reign.phase.speed)
}
