import browser
import widgets/tooltips { Tooltips }
import ./controls { Controls }
import ./gallery { Gallery }
import ./garden_view { GardenView }
import ./notices { Notice }
import ./play
import ./top_bar { TopBar }
import ./touch

// Two loops would be woken in either order, and the picture could then trail the rules by a frame.
claim never uses Window.next_frame except [garden_view.animate]

// Keys that went down to flare. A day usually ends with one still held, and its release mustn't
// press the button that gets the focus next.
var flaring_keys = Set<Text>()

view Page() {
  <main class="game dark" on.keydown={press_key(event)} on.keyup={release_key(event)}>
    <TopBar/>
    <div class="stage">
      <GardenView/>
      if play.phase == :demonstration { <p class="tag">"Demonstration"</p> }
      if play.phase == :waiting and play.season_number is some(number) {
        <p class="tag">"Season {number}"</p>
      }
      if play.today.is_second_try { <p class="tag second-try">"Second try"</p> }
    </div>
    if play.phase != :demonstration { <Controls/> }
    <Notice/>
    <Gallery/>
    // A screen reader speaks each line as it's added, even one that's the same as the last.
    <div id="news" class="sr-only" role="log">
      for i, item in play.todays_news key i { <p>{item.sentence()}</p> }
    </div>
    <Tooltips/>
  </main>
}

task keep_touches_in_place { touch.stop_stray_taps() }

// A tooltip keeps Escape from the page's own handler, and the day mustn't run on meanwhile.
task pause_on_escape {
  run while play.phase == :playing

  window.on_keydown(
    event => if event.key == "Escape" and not event.repeat {
      event.stop_propagation()
      play.pause()
    },
    capture: true,
  )
}

fn press_key(event: KeyEvent) {
  // The focus moves by itself, so a repeat could press a button that the player hasn't yet seen.
  if event.repeat {
    if event.key is " " | "Enter" { event.prevent_default() }
    return
  }

  @flaring_keys.swap_remove(event.key)
  match (event.key, play.phase) {
    (" ", :playing | :lingering) => hold_key(event)
    ("Enter", :playing) if document.active_element?.id == "flare" => hold_key(event)
    (" ", :demonstration | :waiting) if document.active_element?.tag_name != "BUTTON" =>
      hold_key(event)
    ("Escape", :paused) => play.resume()
    else => {}
  }
}

fn hold_key(event: KeyEvent) {
  event.prevent_default()
  @flaring_keys.add(event.key)
  play.press(:key(event.key))
}

fn release_key(event: KeyEvent) {
  if @flaring_keys.swap_remove(event.key) { event.prevent_default() }
  play.release(:key(event.key))
}
