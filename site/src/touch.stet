// A touch acts only on what was under the finger when it went down.
//
// The browser aims a tap at whatever is there when the finger lifts. By then a button may have
// appeared, or the page may have scrolled.
import browser

// What the latest finger went down on.
var touched: Element? = none

// Whether it was a finger, and not the mouse, that last went down or came up.
var is_by_touch = false

// These listeners come before any handler, so they cover every control on the page.
pub fn stop_stray_taps() {
  window.on_pointerdown(event => {
    @is_by_touch = event.pointer_type != "mouse"
    if @is_by_touch { @touched = aim_of(event) }
  }, capture: true)

  window.on_pointerup(event => @is_by_touch = event.pointer_type != "mouse", capture: true)

  // A tap's mousedown moves the focus, and then its click presses.
  window.on_mousedown(event => stop_if_astray(event), capture: true)
  window.on_click(event => stop_if_astray(event), capture: true)
}

fn stop_if_astray(event: MouseEvent) {
  is_from_key = event.detail == 0
  if not @is_by_touch or is_from_key or aim_of(event) == @touched { return }
  event.prevent_default()
  event.stop_immediate_propagation()
}

// Any part of a control counts as the whole.
fn aim_of(event: Event) -> Element? {
  target = try event.target_element
  target.closest("button, label") else target
}
