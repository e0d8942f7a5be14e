// The game's state, and the clock that drives it.
import ./presses
import ./presses/waits
import ./rules/isles { Isle }
import ./rules/reign { Events, Reign, ticks_per_second }
import ./saved

// After a longer gap between frames, the game slows down and doesn't jump.
const longest_frame_seconds = 0.25

// The news tells of the coins that came back for this long.
const telling_ticks = 3 * ticks_per_second

// Something that can hold the chute open. Several may at once, and it shuts when the last lets go.
pub type Grip = key(Text) | pointer(Int)

pub var isle = Isle.holm
pub var reign = Reign(Isle.holm.island())
pub var is_paused = false
pub var shows_map = false
pub var is_best_yet = false
var grips: List<Grip> = []

// The isle that was chosen, while the page asks whether to give up the reign for it.
pub var proposed_isle: Isle? = none

// A press that opens the chute still pours if it's over before the next tick.
var was_opened = false

// The part of a tick that has passed since the last whole one.
var spare_ticks = 0.0

var ticks_since_taking_back = 0

pub live is_held = @grips.any(grip => grip is :key(_) or waits.can_pointers_pour)
pub live is_pouring = not @is_paused and @reign.flow(@is_held) > 0

// Whether the button counts as held in the next tick.
live is_pressed = @is_held or @was_opened

pub live can_take_back = not @is_paused and @reign.can_take_back(@is_pressed)
pub live has_just_taken_back = @reign.taken_back > 0 and @ticks_since_taking_back < telling_ticks

// The flood stays on the screen for a moment, so that the player sees where it happened.
task finish_reign {
  run while @reign.phase == :ended

  @is_best_yet = @reign.hoard.fortune() > saved.best_fortune(@isle)
  saved.record(@isle, @reign.hoard.fortune())
  await sleep(3s)
  @shows_map = true
}

// Begins a new reign, unless that would cost the player this one. Then it only asks.
pub fn choose(chosen: Isle) {
  claim (start called) == (old @reign.phase is :waiting | :ended)

  if @reign.phase is :waiting | :ended {
    start(chosen)
  } else {
    pause()
    @proposed_isle = chosen
    waits.start_question_wait()
  }
}

pub fn give_up() {
  if @proposed_isle is some(chosen) { start(chosen) }
}

pub fn keep_reign() { @proposed_isle = none }

fn start(chosen: Isle) {
  @isle = chosen
  @proposed_isle = none
  @reign = Reign(chosen.island())
  @shows_map = false
  let_go_of_all()
  resume()
}

pub fn pause() {
  @is_paused = @reign.phase != :ended
  let_go_of_all()
}

// No time passes while the page asks. If a tap led here, it may be the first half of a double one.
pub fn resume() {
  @is_paused = @proposed_isle is not none
  waits.start_pouring_wait()
  presses.forget_tab()
}

pub fn hold(take grip: Grip) {
  was_held = @is_held
  @grips.push_unique(grip)
  if @is_held and not was_held { @was_opened = true }
}

pub fn let_go(grip: Grip) { @grips.retain(other => other != grip) }

pub fn let_go_of_all() {
  @grips.clear()
  @was_opened = false
}

pub fn take_back() {
  if not @can_take_back { return }
  @reign.take_back(@is_pressed)
  @ticks_since_taking_back = 0
}

// Moves the game on, and returns what happened in each tick.
pub fn advance(seconds: F64) -> List<Events> {
  if @is_paused { return [] }

  var happened = List<Events>()
  @spare_ticks += min(seconds, longest_frame_seconds) * F64(ticks_per_second)
  while @spare_ticks >= 1.0 {
    @spare_ticks -= 1.0
    waits.begin_tick()
    happened.push(@reign.tick(@is_pressed))
    @was_opened = false
    @ticks_since_taking_back += 1
  }

  happened
}

// How far the chute has flown, counting the time since the last tick so that it moves smoothly.
pub fn chute_steps() -> F64 {
  F64(@reign.chute_steps) + @spare_ticks * F64(@reign.phase.speed)
}
