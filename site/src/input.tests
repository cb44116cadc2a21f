// Keys, the mouse and fingers on the one button. touch.tests has the taps that go astray.
import test_tabs { BrowserTab, css, role, wait }
import ./helpers {
  beat, card, choose_season, energy, flare, is_flaring, notice_buttons, offer, open_page,
  open_phone, start, wait_ticks,
}

with test_tabs

// Starting a day

test "a press on the garden starts the day, as does Space when no button has the focus" {
  tab = open_page(size: (1280, 800))
  if each(true, false) {
    tab.click(css("#garden"))
  } else {
    tab.click(css("h1"))
    tab.press("space")
  }

  wait(100ms)
  expect tab.is_enabled("Hold to flare") and energy(tab) == 720
}

test "the finger that starts a season's day doesn't flare, however long it stays" {
  set_time_limit(2m)
  tab = open_phone(360, 640)
  choose_season(tab, "7")

  // The label passes its presses to the garden.
  (aim, words, target) = each(("#flare", "Start", "#flare"), (".tag", "Season 7", "#garden"))
  (box, under) = (tab.bounding_box(css(aim, text: words)), tab.bounding_box(css(target)))
  (x, y) = (box.x + box.width / 2.0, box.y + box.height / 2.0)
  tab.finger_down(css(target), x - under.x, y - under.y)
  wait(1s)
  expect beat(tab) == 960 and tab.count(css("#flare.flaring")) == 0
  expect energy(tab) == 720 and tab.texts(css(".energy")) == ["Energy 100%"]
  tab.finger_up()

  tab.finger_down(css("#flare"), 50.0, 20.0)
  wait_ticks(tab, 24, is_flaring: true)
  expect tab.count(css("#flare.flaring")) == 1
  tab.finger_up()
  expect not is_flaring(tab) and energy(tab) == 696
}

// Holding the button

test "the pointer flares from the button or the garden, and can let go anywhere" {
  tab = start()
  for target in ["#flare", "#garden"] {
    tab.hover(css(target))
    tab.pointer_down()
    tab.point_at(css("h1"), 5.0, 5.0)
    expect is_flaring(tab)
    tab.pointer_up()
    expect not is_flaring(tab)
  }
}

test "he flares until the last finger lifts, or the touch is interrupted" {
  tab = start()
  tab.finger_down(css("#garden"), 100.0, 200.0)
  tab.finger_down(css("#garden"), 200.0, 200.0, finger: 2)
  tab.finger_up()
  expect is_flaring(tab)
  tab.cancel_touch()
  expect not is_flaring(tab)
}

test "Space and the mouse, held in turn with no gap between them, make one flash" {
  tab = start()
  tab.key_down("space")
  wait_ticks(tab, 24, is_flaring: true)
  tab.hover(css("#garden"))
  tab.pointer_down()
  wait_ticks(tab, 24, is_flaring: true)
  tab.key_up("space")
  wait_ticks(tab, 24, is_flaring: true)
  tab.pointer_up()
  expect not is_flaring(tab) and energy(tab) == 720 - 72
  expect tab.texts(css(".energy")) == ["Energy 90%"]
  expect card(tab, "Poppy") == "Poppy 0 Loves orange 68% Saw red Worth 189"
  expect tab.count(css("#portrait-Poppy .strip i")) == 2
  for i, (hue, ticks) in [("orange", 49), ("red", 23)] {
    stretch = css("#portrait-Poppy .strip .sight-{hue}:nth-child({i + 1})")
    expect tab.attribute(stretch, "style") == "flex-grow: {ticks};"
  }
}

test "an interrupted touch on the button lets go, and a right click doesn't flare" {
  tab = start()
  tab.right_click(css("#garden"))
  expect not is_flaring(tab) and energy(tab) == 720
  tab.finger_down(css("#flare"), 100.0, 20.0)
  expect is_flaring(tab)
  tab.cancel_touch()
  expect not is_flaring(tab)
}

test "a tap between two frames still flashes" {
  tab = start()
  tab.press_in(css("#flare"), "enter")
  expect not is_flaring(tab) and energy(tab) == 719
}

// A key that's down as the results appear

// Rufus sees three flashes, and the third ends the day as it begins.
fn alarm_rufus_three_times(tab: BrowserTab) {
  wait(3600ms)
  for _ in 0..3 {
    wait(100ms)
    flare(tab, 100ms)
  }
}

test "a flare that comes just too late doesn't skip the results" {
  set_time_limit(2m)
  tab = start(garden: "The Neighbor")
  alarm_rufus_three_times(tab)
  tab.key_down("space")
  wait(2s)
  tab.key_repeat("space")
  tab.key_up("space")
  expect tab.is_visible("Chased out of the garden")
}

test "whenever a key goes down before the results, it does nothing but flare" {
  set_time_limit(3m)
  (key, focus) = each(("space", "Hold to flare"), ("space", "Mute"), ("enter", "Hold to flare"))
  tab = start(garden: "The Neighbor")

  // This window is short enough to scroll.
  tab.resize(500, 600)
  expect tab.bounding_box(css("main")).height > 600.0
  tab.focus(focus)
  top = tab.bounding_box(css("#garden")).y
  alarm_rufus_three_times(tab)

  // The results come after a second and a half. The key is tapped until then, and then held.
  for _ in 0..4 {
    tab.press(key)
    wait(300ms)
    expect tab.bounding_box(css("#garden")).y == top and tab.is_visible("Mute")
  }

  tab.key_down(key)
  for _ in 0..4 {
    wait(200ms)
    tab.key_repeat(key)
  }

  tab.key_up(key)
  expect tab.is_visible("Chased out of the garden")

  // A new press is meant for the results, even if it's a long one.
  tab.key_down(key)
  tab.key_repeat(key)
  tab.key_up(key)
  expect tab.is_enabled("Hold to flare")
}

test "letting go of a key that was held as he was worn out presses neither button" {
  set_time_limit(2m)
  key = each("space", "enter")
  tab = open_page()
  choose_season(tab, "7")
  tab.click("Start")
  tab.key_down(key)
  wait(5s)
  expect tab.is_focused(offer)
  tab.key_repeat(key)
  tab.key_up(key)
  expect tab.is_visible("He's worn out") and notice_buttons(tab) == ["Play again", offer]

  // A new press takes the second try, and doesn't start it.
  tab.key_down(key)
  tab.key_repeat(key)
  tab.key_up(key)
  expect tab.is_visible("Second try") and tab.is_focused("Start") and energy(tab) == 480
}

// Pausing

test "a pause stops the day, and a key that was held doesn't stick" {
  tab = start()
  tab.key_down("space")
  expect is_flaring(tab)
  tab.hide()
  tab.show()
  wait(1s)
  expect tab.is_visible("Paused") and beat(tab) == 48
  tab.click("Resume")
  expect not is_flaring(tab)
}

test "losing the focus pauses the day, though the page is still in view" {
  tab = start()
  tab.key_down("space")
  expect is_flaring(tab)

  // This is the first control, so the focus leaves the window.
  tab.press_in("First Light, 0 stars", "shift+tab")
  wait(1s)
  expect tab.is_visible("Paused") and beat(tab) == 48
  tab.click("Resume")
  expect not is_flaring(tab)
}

// Hiding the test's tab takes its focus too, so this sends the one event by itself.
test "being hidden pauses the day, though the page keeps the focus" {
  tab = start()
  tab.fire_event(css("main"), "visibilitychange")
  wait(1s)
  expect tab.is_visible("Paused") and beat(tab) == 0
}

test "Escape pauses and resumes, and starting over refills his energy" {
  tab = start()
  flare(tab, 300ms)
  tab.press("escape")
  expect tab.is_visible("Paused")
  tab.press("escape")
  expect not tab.is_visible("Paused") and tab.texts(css(".energy")) == ["Energy 90%"]
  tab.press("escape")
  tab.click("Start over")
  expect not is_flaring(tab) and tab.texts(css(".energy")) == ["Energy 100%"]
}

test "Escape pauses while the tooltip that says so is showing" {
  tab = start()
  tab.hover("Pause")
  wait(600ms)
  expect tab.texts(role(:tooltip)) == ["Pause Esc"]
  tab.press("escape")
  expect tab.is_visible("Paused") and tab.count(role(:tooltip)) == 0
}

test "one press of Escape pauses or resumes, wherever the pointer or the focus has been resting" {
  set_time_limit(2m)
  tab = start()
  buttons = ["The Neighbor, 0 stars", "Pause", "Mute", "How to play", "Hold to flare"]
  for target in buttons[..] + [css("#portrait-Fern .forecast"), css("#garden")] {
    tab.hover(target)
    expect_escape_to_pause_and_resume(tab)
  }

  for target in buttons {
    tab.press_in(target, "shift")
    expect_escape_to_pause_and_resume(tab)
  }
}

// Each press is a long one, and comes late enough for a tooltip to have appeared.
fn expect_escape_to_pause_and_resume(tab: BrowserTab) {
  wait(400ms)
  for is_paused in [true, false] {
    tab.key_down("escape")
    tab.key_repeat("escape")
    tab.key_up("escape")
    expect tab.is_visible("Paused") == is_paused
  }
}
