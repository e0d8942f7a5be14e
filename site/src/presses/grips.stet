// What holds the chute open. Several things may at once, and it shuts when the last lets go.
import ./waits

pub type Grip = key(Text) | pointer(Int)

var grips: List<Grip> = []

// A press that opens the chute still pours if it's over before the next tick.
var was_opened = false

pub live is_held = @grips.any(grip => grip is :key(_) or waits.can_pointers_pour)

// Whether the button counts as held in the next tick.
pub live is_pressed = @is_held or @was_opened

pub fn hold(take grip: Grip) {
  was_held = @is_held
  @grips.push_unique(grip)
  if @is_held and not was_held { @was_opened = true }
}

pub fn let_go(grip: Grip) { @grips.retain(other => other != grip) }

pub fn let_go_of_all() {
  @grips.clear()
  @was_opened = false
}

// Call this once for each tick. It returns whether the button counts as held in that one.
pub fn begin_tick() -> Bool {
  waits.count_tick()
  counts_as_held = @is_pressed
  @was_opened = false
  counts_as_held
}
