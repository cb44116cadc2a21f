// A touch acts only on what was under the finger when it went down.
import test_tabs { BrowserTab, css, wait }
import ./helpers { beat, choose_season, flare, offer, open_phone, outcome, pick_garden, play_day }
import ./players { Player }
import ./season { Season }

with test_tabs

// The point is measured from the window's corner, and has to be on the target.
fn finger_down_at(tab: BrowserTab, target: Str, x: F64, y: F64) {
  box = tab.bounding_box(css(target))
  expect box.x <= x <= box.x + box.width and box.y <= y <= box.y + box.height
  tab.finger_down(css(target), x - box.x, y - box.y)
}

test "lifting a finger that was held until he was worn out keeps five won days and the second try" {
  set_time_limit(10m)
  tab = open_phone(844, 390)
  choose_season(tab, "7")
  var model = Season(7)
  for _ in 1..=5 {
    play_day(tab, edit model, Player {})
    tab.tap("Next day")
  }

  tab.tap("Start")
  finger_down_at(tab, "#flare", 168.0, 340.0)
  wait(5s)
  expect tab.is_visible("He's worn out")
  tab.finger_up()
  expect tab.is_visible("He's worn out") and tab.texts(css(".outcome b")).first() == "5 days"
  tab.tap(offer)
  expect tab.texts(css(".gallery h2")) == ["Day 6 of 7"] and tab.is_visible("Second try")
  expect tab.is_visible("Start") and beat(tab) == 0
}

test "a finger that's held on the big button or the garden presses neither of a season's buttons" {
  set_time_limit(3m)
  (width, height, target, x, y) = each(
    (667, 375, "#flare", 130.0, 262.0),
    (667, 375, "#flare", 250.0, 262.0),
    (360, 640, "#garden", 82.0, 291.0),
  )

  tab = open_phone(width, height)
  choose_season(tab, "7")
  tab.tap("Start")
  finger_down_at(tab, target, x, y)
  wait(5s)
  tab.finger_up()
  expect outcome(tab) == "Season 7: 0 days won, 200 points"
  expect tab.is_focused(offer)
}

test "a tap that comes just too late doesn't skip a garden's results" {
  set_time_limit(3m)
  tab = open_phone(667, 375)
  tab.tap("Start")
  wait(41400ms)
  expect not tab.is_visible("The day is over")
  finger_down_at(tab, ".controls", 193.0, 294.0)
  wait(300ms)
  expect tab.is_visible("The day is over")
  tab.finger_up()
  expect tab.is_visible("The day is over")
}

// The ways in which buttons appear while a finger is down.
type Arrival = season_results | pause | pause_by_mouse | help | chooser

// Leaves a season's first day running, a moment before the buttons appear.
fn approach(tab: BrowserTab, arrival: Arrival) {
  choose_season(tab, "7")
  tab.click("Start")
  if arrival == :season_results { flare(tab, 4300ms) }
}

// Returns a selector for what has appeared.
fn arrive(tab: BrowserTab, arrival: Arrival) -> Str {
  match arrival {
    :season_results => wait(500ms)
    :pause => tab.press("escape")
    :pause_by_mouse => tab.click("Pause")
    :help => tab.press_in("How to play", "enter")
    :chooser => tab.press_in("Season", "enter")
  }

  if arrival is :help | :chooser { "dialog" } else { ".notice" }
}

// All that the page says, and which of its controls has the focus.
fn state(tab: BrowserTab) -> Text { "{tab.screen()} {focus(tab)}" }

fn focus(tab: BrowserTab) -> Text {
  if tab.count(css(":focus")) == 0 { "" } else { tab.name_of(css(":focus")) }
}

test "whatever a finger went down on, lifting it does nothing to what has appeared there since" {
  set_time_limit(10m)
  (width, height) = each((360, 640), (667, 375))
  arrival = each(Arrival.all)
  tab = open_phone(width, height)
  approach(tab, arrival)
  panel = arrive(tab, arrival)
  boxes = tab.bounding_boxes(css("{panel} :is(button, input)"))

  var spots = boxes.flat_map(
    box => [0.15, 0.85].map(across => (box.x + across * box.width, box.y + box.height / 2.0))
  )

  // A tap beside a dialog would close it.
  if panel == "dialog" { spots.push((2.0, 2.0)) }
  spots.retain(((_, y)) => y < F64(height))
  expect not spots.is_empty()
  for (x, y) in spots {
    if panel == "dialog" { tab.press("escape") }
    approach(tab, arrival)
    finger_down_at(tab, "main", x, y)
    expect not tab.is_visible(css(panel))
    _ = arrive(tab, arrival)
    before = state(tab)
    tab.finger_up()
    expect tab.is_visible(css(panel)) and state(tab) == before
  }
}

fn scroll_demonstration(tab: BrowserTab, pixels: F64) {
  pick_garden(tab, "Figure of Eight")

  // The mouse mustn't be left to light up that button.
  tab.hover(css("#garden"))
  tab.scroll_by(css("#garden"), 0.0, -2000.0)
  tab.scroll_by(css("#garden"), 0.0, pixels)
}

fn expect_tap_only_to_start_the_day(tab: BrowserTab, x: F64, y: F64) {
  finger_down_at(tab, "#garden", x, y)
  wait(100ms)
  tab.finger_up()
  expect tab.texts(css(".gallery h2")) == ["Figure of Eight"] and not tab.is_visible("Paused")
  expect tab.count(css("dialog")) == 0 and tab.is_enabled("Hold to flare")
  expect tab.is_focused("Hold to flare") and tab.is_visible("Mute")
}

test "a tap on the sky of a demonstration that's scrolled to the bottom starts that garden's day" {
  set_time_limit(2m)
  (width, height, x) = each((360, 640, 120.0), (360, 640, 320.0), (375, 667, 120.0))
  tab = open_phone(width, height)
  scroll_demonstration(tab, 2000.0)
  expect_tap_only_to_start_the_day(tab, x, 60.0)
}

test "however the page is scrolled, a tap anywhere across the sky only starts the day" {
  set_time_limit(10m)
  (width, height) = each((360, 640), (375, 553))
  tab = open_phone(width, height)
  for pixels in [40.0, 2000.0] {
    for across in [0.1, 0.5, 0.7, 0.9] {
      for down in [20.0, 60.0] {
        scroll_demonstration(tab, pixels)
        garden = tab.bounding_box(css("#garden"))
        x = garden.x + across * garden.width
        expect_tap_only_to_start_the_day(tab, x, max(garden.y, 0.0) + down)
        expect tab.count(css("header button:hover")) == 0
      }
    }
  }
}

test "after a touch, a fresh tap, a key and the mouse each work at once" {
  tab = open_phone(360, 640)
  tab.tap(css("#garden"))
  tab.tap("Pause")
  expect tab.is_focused("Resume")
  tab.press("enter")
  expect not tab.is_visible("Paused")
  tab.click("Season")
  tab.tap("Season number")
  tab.type("Season number", "7")
  tab.press("enter")
  expect tab.is_visible("Season 7")
  tab.tap("How to play")
  expect tab.is_visible("One button")
  tab.finger_down(css("dialog"), -4.0, 100.0)
  tab.finger_up()
  expect not tab.is_visible("One button")
}
