import ./game
import ./rules/isles { Isle }
import ./saved

pub view IslePicker(is_ready: Bool = true) {
  <fieldset>
    <legend>"Begin a new reign on"</legend>
    for isle in Isle.all {
      best = saved.best_fortune(isle)
      <button
        class="plain"
        id="isle-{isle.name}"
        aria-current={isle == game.isle}
        disabled={not is_ready}
        on.click={game.choose(isle)}
      >
        <b>{isle.title}</b>
        <small>
          if best > 0 { "Best: {best.with_commas()}" } else { {isle.blurb} }
        </small>
      </button>
    }
  </fieldset>
}
