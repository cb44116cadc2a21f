// The one button, with the gauges beside it.
import browser
import ./day { full_energy }
import ./input
import ./play

pub view Controls() {
  live percent = (100 * play.today.energy).ceil_div(full_energy)
  live is_ready = play.phase is :waiting | :playing

  <div class="controls">
    <label class="gauge energy">
      <span>"Energy " <b>"{@percent}%"</b></span>
      <progress max={full_energy} value={play.today.energy}></progress>
    </label>
    <button
      id="flare"
      class.flaring={play.today.is_flaring}
      disabled={not @is_ready}
      autofocus={@is_ready}
      on.click={play.start_day()}
      on.mount={input.hear_pointers(element)}
    >
      if play.phase == :waiting {
        "Start"
      } else if @percent == 0 {
        "Out of energy"
      } else {
        "Hold to flare" <kbd aria-hidden="true">"Space"</kbd>
      }
    </button>
    <label class="gauge daylight">
      <span>"Dive " <b>"{play.today.dive() + 1} of {play.today.garden.dives}"</b></span>
      <progress max={play.today.garden.sunset()} value={play.today.beat}></progress>
    </label>
  </div>
}
