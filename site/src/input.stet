// All that a key, the mouse or a finger does to the one button, and what pauses the day.
import browser
import ./play

// Whatever is holding the button down. He flares until all of them have let go.
type Hold = key(Text) | pointer(Int)

var holds = Set<Hold>()

// A press that's over before the next tick still counts for that tick.
var has_fresh_press = false

// Keys that went down to flare. A day usually ends with one still held, and its release mustn't
// press the button that gets the focus next.
var flaring_keys = Set<Text>()

// What the latest finger went down on.
var touched: Element? = none

// Whether it was a finger, and not the mouse, that last went down or came up.
var is_by_touch = false

// Every press comes here. The one that starts a day does nothing more, however long it's held.
fn press(hold: Hold) {
  if play.phase is :demonstration | :waiting { return play.start_day() }
  @holds.add(hold)
  @has_fresh_press = true
}

fn release(hold: Hold) { @holds.swap_remove(hold) }

// Whether the button counts as held for the next tick. Each tick asks once.
pub fn take_press() -> Bool {
  is_held = @has_fresh_press or not @holds.is_empty()
  @has_fresh_press = false
  is_held
}

// A release may have gone unheard while the game was stopped, so play begins with nothing held.
task begin_with_nothing_held {
  run while play.phase == :playing

  @holds = Set<Hold>()
  @has_fresh_press = false
}

pub fn press_key(event: KeyEvent) {
  // The focus moves by itself, so a repeat could press a button that the player hasn't yet seen.
  if event.repeat {
    if event.key is " " | "Enter" { event.prevent_default() }
    return
  }

  @flaring_keys.swap_remove(event.key)
  match (event.key, play.phase) {
    (" ", :playing | :lingering) => hold_key(event)
    ("Enter", :playing) if document.active_element?.id == "flare" => hold_key(event)
    (" ", :demonstration | :waiting) if document.active_element?.tag_name != "BUTTON" =>
      hold_key(event)
    ("Escape", _) => press_escape()
    else => {}
  }
}

fn hold_key(event: KeyEvent) {
  event.prevent_default()
  @flaring_keys.add(event.key)
  press(:key(event.key))
}

pub fn release_key(event: KeyEvent) {
  if @flaring_keys.swap_remove(event.key) { event.prevent_default() }
  release(:key(event.key))
}

fn press_escape() {
  if play.phase == :paused { play.resume() } else { play.pause() }
}

// A tooltip or a dialog takes Escape before `press_key` can. That suits a paused day, but one
// that's running mustn't run on meanwhile.
task hear_escape_first {
  run while play.phase == :playing

  window.on_keydown(
    event => if event.key == "Escape" and not event.repeat {
      event.stop_propagation()
      press_escape()
    },
    capture: true,
  )
}

task pause_when_away {
  loop {
    await Window.wait_for(["blur", "visibilitychange"])
    play.pause()
  }
}

// Makes an element the one button for the mouse and for fingers. Call it from `on.mount`.
pub fn hear_pointers(element: Element) {
  element.on_pointerdown(event => {
    // This hears a release outside the element's edges. It fails if the pointer has gone already.
    element.set_pointer_capture(event.pointer_id) catch _ {}
    if event.button == 0 { press(:pointer(event.pointer_id)) }
  })

  element.on_pointerup(event => release(:pointer(event.pointer_id)))
  element.on_pointercancel(event => release(:pointer(event.pointer_id)))

  // A touch that has acted as it went down mustn't go on to tap, or to open a menu.
  element.on_touchstart(event => event.prevent_default(), passive: false)
  element.on_contextmenu(event => event.prevent_default())
}

// A touch acts only on what was under the finger when it went down. The browser aims a tap at
// whatever is there when it lifts, and by then a button may have appeared, or the page may have
// scrolled. These listeners come before any handler, so they cover every control on the page.
task stop_stray_taps {
  window.on_pointerdown(event => {
    @is_by_touch = event.pointer_type != "mouse"
    if @is_by_touch { @touched = aim_of(event) }
  }, capture: true)

  window.on_pointerup(event => @is_by_touch = event.pointer_type != "mouse", capture: true)

  // A tap's mousedown moves the focus, and then its click presses.
  window.on_mousedown(event => stop_if_astray(event), capture: true)
  window.on_click(event => stop_if_astray(event), capture: true)
}

fn stop_if_astray(event: MouseEvent) {
  is_from_key = event.detail == 0
  if not @is_by_touch or is_from_key or aim_of(event) == @touched { return }
  event.prevent_default()
  event.stop_immediate_propagation()
}

// Any part of a control counts as the whole.
fn aim_of(event: Event) -> Element? {
  target = try event.target_element
  target.closest("button, label") else target
}
