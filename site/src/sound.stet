// The game's sounds, which follow its state. None plays before the first pour.
import browser
import icons { Icon }
import ./game
import ./presses/grips
import ./rules/doors
import ./saved

var audio: AudioContext? = none

live is_playing = not game.is_paused and game.reign.phase is not :waiting | :ended

live is_door_in_danger =
  game.reign.island.cottages.any(cottage => { doors.danger(game.reign, cottage) == :lapping })

// A browser allows sound only after a press, and a phone may suspend it again at any time.
task wake {
  run while grips.is_held

  if @audio is none and window.supports("AudioContext") { @audio = AudioContext() }
  context = @audio else return
  await context.resume() catch _ { return }
}

task clink {
  run while game.is_pouring

  loop {
    play(2300.0 + F64(Random.below(2200)), seconds: 0.13, volume: 0.04)
    await sleep(Duration.from_ms(35 + Random.below(45)))
  }
}

task splash {
  run while @is_playing

  loop {
    lost = game.reign.hoard.lost
    await sleep(140ms)
    if game.reign.hoard.lost > lost {
      play(260.0 + F64(Random.below(200)), seconds: 0.14, bend: 2.6)
    }
  }
}

task toll {
  run while @is_playing and @is_door_in_danger

  loop {
    play(311.0, seconds: 1.1)
    play(747.0, seconds: 0.6, volume: 0.03)
    await sleep(1400ms)
  }
}

task herald {
  restart on game.reign.phase

  (notes, gap): (List<F64>, Duration) = match game.reign.phase {
    :feasting => ([392.0, 523.3, 659.3, 784.0], 100ms)
    :overdue => ([196.0, 185.0, 196.0, 185.0], 140ms)
    :ended => ([392.0, 311.1, 261.6, 196.0, 130.8], 300ms)
    :waiting | :collecting => return
  }

  for note in notes {
    play(note, seconds: 0.7, volume: 0.14)
    await sleep(gap)
  }
}

// These notes are above the herald's and slide upward, so both are heard if one tick brings both.
task cheer {
  run while game.reign.has_won()

  for note in [880.0, 1108.7, 1318.5] {
    play(note, seconds: 0.6, volume: 0.12, bend: 1.5)
    await sleep(160ms)
  }
}

// Plays a note that dies away, while its pitch is multiplied by `bend`.
fn play(pitch: F64, seconds: F64 = 0.5, volume: F64 = 0.08, bend: F64 = 1.0) {
  if saved.is_muted { return }
  context = @audio else return

  // Notes that were given to a suspended context would all play at once when it woke.
  if context.state != :running { return }
  now = context.current_time
  tone = OscillatorNode(context, type: :triangle)
  tone.frequency.set_value_at_time(pitch, now)
  tone.frequency.exponential_ramp_to_value_at_time(pitch * bend, now + seconds)
  fade = GainNode(context)
  fade.gain.set_value_at_time(volume, now)
  fade.gain.exponential_ramp_to_value_at_time(0.001, now + seconds)
  tone.connect(fade)
  fade.connect(context.destination)
  tone.start(now)
  tone.stop(now + seconds)
}

pub view MuteButton(...button) {
  live label = if saved.is_muted { "Unmute" } else { "Mute" }

  <button
    class="icon"
    aria-label={@label}
    data-tip={@label}
    data-tip-keys="M"
    on.click={saved.toggle_sound()}
    ...
  >
    <Icon name={if saved.is_muted { icons.volume_x } else { icons.volume_2 }}/>
  </button>
}
