// The one button, with the gauges beside it.
import ./day { full_energy }
import ./play

pub view Controls() {
  live percent = (100 * play.today.energy).ceil_div(full_energy)
  live is_ready = play.phase is :waiting | :playing

  <div class="controls">
    <label class="gauge energy">
      <span>"Energy " <b>"{@percent}%"</b></span>
      <progress max={full_energy} value={play.today.energy}></progress>
    </label>
    <button
      id="flare"
      class.flaring={play.today.is_flaring}
      disabled={not @is_ready}
      autofocus={@is_ready}
      on.click={play.start_day()}
      on.pointerdown={press_pointer(event)}
      on.pointermove={}
      on.pointerup={play.release(:pointer(event.id))}
      on.pointercancel={play.release(:pointer(event.id))}
      on.touchstart.prevent={}
      on.contextmenu.prevent={}
    >
      if play.phase == :waiting {
        "Start"
      } else if @percent == 0 {
        "Out of energy"
      } else {
        "Hold to flare" <kbd aria-hidden="true">"Space"</kbd>
      }
    </button>
    <label class="gauge daylight">
      <span>"Dive " <b>"{play.today.dive() + 1} of {play.today.garden.dives}"</b></span>
      <progress max={play.today.garden.sunset()} value={play.today.beat}></progress>
    </label>
  </div>
}

// An element that calls this needs an `on.pointermove` too, to hear a release outside its edges.
// It also prevents `touchstart`, since a touch that has acted as it went down mustn't go on to tap.
pub fn press_pointer(event: PointerEvent) {
  if event.button == 0 { play.press(:pointer(event.id)) }
}
