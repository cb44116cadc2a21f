// What has to be in view, and within reach, in windows of every size.
import test_tabs { BrowserTab, css, wait }
import ./day { Day }
import ./garden { Garden }
import ./gardens { gardens }
import ./helpers {
  choose_season, finish_day, flare, marks, notice_buttons, offer, open_page, open_phone, outcome,
  pick_garden, play_day, play_days, play_ticks, rows, score, start,
}
import ./players { Player, idler }
import ./season { Season }

with test_tabs

const phone_windows = [(360, 640), (375, 667), (667, 375), (844, 390)]

const short_windows = [(375, 553), (360, 560), (320, 568), (667, 331)]

fn expect_in_window(tab: BrowserTab, selector: Str, width: Int, height: Int) {
  for box in tab.bounding_boxes(css(selector)) {
    expect box.x > -1.0 and box.x + box.width < F64(width + 1)
    expect box.y > -1.0 and box.y + box.height < F64(height + 1)
  }
}

fn expect_whole_game_in_window(tab: BrowserTab, width: Int, height: Int) {
  parts = "#garden, .gauge, #flare, [aria-label=Pause], .score, .portrait, nav button"
    + ", .gallery h2, .season-total"
  expect_in_window(tab, parts + ", .second-try", width, height)
  expect tab.bounding_box(css("#garden")).width >= 340.0
  expect not tab.overflows_horizontally(css("html, .gauge, #flare, .portrait, .facts"))
  boxes = tab.bounding_boxes(css(parts))
  for i, box in boxes { expect not boxes[..i].any(other => other.overlaps(box)) }
}

// Every portrait has its picture, name, points, worth and marks, with none over another or cut off.
fn expect_portraits_to_be_whole(tab: BrowserTab, garden: Garden) {
  waiting = garden.watchers.count(it => it.role != :rival) - tab.count(css(".portrait.won"))
  cards = tab.bounding_boxes(css(".portrait"))
  parts = tab.bounding_boxes(css(".portrait :is(canvas, h3, .points, .worth, .mark)"))
  expect parts.size == 3 * garden.watchers.size + waiting + tab.count(css(".mark"))
  for i, part in parts {
    expect not parts[..i].any(other => other.overlaps(part))
    expect cards.any(
      card => card.x <= part.x
        and part.x + part.width <= card.x + card.width
        and card.y <= part.y
        and part.y + part.height <= card.y + card.height
    )
  }
}

// During a day

test "in any window, the whole garden and its controls are in view whenever it's played" {
  set_time_limit(3m)
  (width, height) = each(
    (320, 568),
    (390, 664),
    (500, 510),
    (568, 320),
    (667, 375),
    (800, 600),
    (833, 600),
    (844, 390),
    (932, 430),
    (900, 500),
    (1000, 545),
    (1280, 560),
  )

  tab = open_page(size: (width, height))
  tab.set_frame_rate(4)
  pick_garden(tab, "West Wind")
  wait(250ms)
  expect_in_window(tab, "#garden, .welcome button", width, height)
  for button in ["Start", "Resume", "Start over"] {
    tab.click(button)
    wait(250ms)
    expect_in_window(tab, "#garden, #flare, .gauge", width, height)
    expect not tab.overflows_horizontally(css("html, .gauge, .facts"))

    // The player pauses, and scrolls down to the last portrait.
    tab.press("escape")
    tab.hover(css("#portrait-Nettle"))
  }
}

test "the busiest gardens fit a phone" {
  set_time_limit(2m)
  tab = start(garden: each("The Neighbor", "Figure of Eight"))
  tab.resize(360, 740)
  flare(tab, 300ms)
  expect not tab.overflows_horizontally(css("html, .facts"))
}

test "a phone that's held sideways shows the top of the garden when the day starts" {
  tab = open_page(size: (844, 390))
  pick_garden(tab, "West Wind")
  tab.click("Start")
  wait(100ms)
  expect tab.bounding_box(css("#garden")).y >= 0.0
}

test "on any phone, the whole game is in view whenever a day starts or resumes, in every garden" {
  set_time_limit(10m)
  (width, height) = each(phone_windows[..] + [(390, 664), (412, 780), (740, 360), (932, 430)])

  // A touch screen gets larger buttons.
  tab = open_page(size: (width, height), has_touch: each(true, false))
  for garden in gardens {
    pick_garden(tab, garden.name)
    for button in ["Start", "Resume", "Start over"] {
      tab.scroll_by(css(".score"), 0.0, 2000.0)
      tab.click(button)
      expect_whole_game_in_window(tab, width, height)
      expect_portraits_to_be_whole(tab, garden)
      tab.press("escape")
    }
  }
}

test "a phone shows all six portraits of The Long Day, with their marks, and again after a pause" {
  set_time_limit(5m)
  (width, height) = each(phone_windows)
  tab = open_phone(width, height)
  pick_garden(tab, "The Long Day")
  tab.click("Start")
  expect tab.count(css(".portrait")) == 6
  expect_whole_game_in_window(tab, width, height)

  // These show Primrose every wrong hue, and alarm Rusty.
  for gap in [4s, 100ms, 8400ms, 8300ms, 8200ms] {
    wait(gap)
    flare(tab, 100ms)
  }

  expect marks(tab, "Primrose") == ["red", "orange", "green", "blue", "violet"]
  expect_whole_game_in_window(tab, width, height)
  tab.click("Pause")
  tab.scroll_by(css("#portrait-Ruby"), 0.0, 2000.0)
  tab.click("Resume")
  expect_whole_game_in_window(tab, width, height)
}

test "the longest name fits a phone's portrait, with five marks and then with her points" {
  set_time_limit(5m)
  (width, height) = each((360, 640), (667, 375))
  tab = open_phone(width, height)
  pick_garden(tab, "The Neighbor")
  tab.click("Start")
  for (gap, length) in [(5900ms, 200ms), (100ms, 100ms), (8400ms, 100ms), (17100ms, 100ms)] {
    wait(gap)
    flare(tab, length)
  }

  expect marks(tab, "Clementine").size == 5
  expect_whole_game_in_window(tab, width, height)
  expect_portraits_to_be_whole(tab, gardens[1])
  wait(7900ms)
  flare(tab, 600ms)
  expect tab.texts(css("#portrait-Clementine .points")) == ["+149"]
  expect_whole_game_in_window(tab, width, height)
  expect_portraits_to_be_whole(tab, gardens[1])
}

// Under a browser's bars

test "on any phone, however it's scrolled, Pause is in view whenever a day starts or resumes" {
  set_time_limit(10m)
  (width, height) = each(short_windows[..] + [(320, 640), (375, 600), (430, 630), (568, 320)])
  tab = open_page(size: (width, height), has_touch: each(true, false))
  for pixels in [-2000.0, 2000.0] {
    // These have three portraits, six and four.
    for choice in ["First Light, 0 stars", "West Wind, 0 stars", "Season"] {
      if choice == "Season" { choose_season(tab, "7") } else { tab.click(choice) }
      tab.focus("Start")

      // Keys start and resume the day from wherever the page has been left.
      for key in ["space", "escape"] {
        tab.scroll_by(css("#garden"), 0.0, pixels)
        tab.press(key)
        expect tab.is_enabled("Pause")
        expect_pause_in_window(tab, width, height)
        tab.press("escape")
      }
    }
  }
}

test "under a browser's bars, Pause and both rivals' alarms are in view on a season's later days" {
  set_time_limit(15m)
  tab = open_phone(375, 553)
  choose_season(tab, "7")
  var model = Season(7)
  for day in 1..=7 {
    tab.tap("Start")
    if day is 3 | 7 {
      expect_pause_and_rivals_in_window(tab)
      tab.tap("Pause")
      expect tab.is_visible("Paused")
      tab.tap("Resume")
      expect_pause_and_rivals_in_window(tab)
    }

    if day == 7 { return }
    finish_day(tab, edit model, Player {})

    // The player scrolls just far enough.
    next = tab.bounding_box("Next day")
    tab.scroll_by(css("#garden"), 0.0, max(0.0, next.y + next.height - 553.0).ceil())
    tab.tap("Next day")
  }
}

fn expect_pause_in_window(tab: BrowserTab, width: Int, height: Int) {
  expect_in_window(tab, "[aria-label=Pause], #garden, #flare, .score", width, height)
  expect not tab.bounding_box("Pause").overlaps(tab.bounding_box(css("#garden")))
}

fn expect_pause_and_rivals_in_window(tab: BrowserTab) {
  rivals = ".standing:not(:has(.wish))"
  expect tab.texts(css(rivals)) == ["Rival Unaware", "Rival Unaware"]
  expect_in_window(tab, rivals, 375, 553)
  expect_pause_in_window(tab, 375, 553)
}

// At the end of a season

// One season is played through, with the window changed at each point that's looked at.
test "a phone shows the whole of a season's last day, and then all seven rows and their portraits" {
  set_time_limit(15m)
  var (tab, model) = open_day_7_on_phone()
  expect_day_7_to_fit(tab, model)
  finish_day(tab, edit model, Player {})
  expect outcome(tab) == "Season 7: 7 days won, {model.total().with_commas()} points"
  expect_results_to_fit(tab, model, ["Play again"])
}

test "a phone shows both buttons after a lost day 7, and then the whole of its second try" {
  set_time_limit(15m)
  var (tab, model) = open_day_7_on_phone()
  play_day(tab, edit model, idler)
  expect_results_to_fit(tab, model, ["Play again", offer])
  tab.tap(offer)
  model.try_again()
  expect tab.is_visible("Second try")
  expect_day_7_to_fit(tab, model)
  expect tab.is_visible("Second try")
  finish_day(tab, edit model, Player {})
  expect outcome(tab) == "Season 7: 7 days won, 4,573 points"
  expect rows(tab).last() == "Day 7 800 Won second try, 1"
  expect tab.is_visible("A second try earns just one star.")
  expect_results_to_fit(tab, model, ["Play again"])
}

test "a phone has room for the alarms of both tries, and for the longest row" {
  set_time_limit(10m)
  var (tab, model) = open_day_7_on_phone()
  play_day(tab, edit model, Player { wins: 0, alarms: 3 })
  tab.tap(offer)
  model.try_again()
  tab.click("Start")

  // The last press would chase him off.
  presses = (Player { wins: 0, alarms: 3 }).presses(model.today)
  play_ticks(tab, edit model, presses[..presses.size - 1])
  tab.click("Pause")
  expect tab.count(css("#portrait-Rufus .alarm")) == 5
  for (width, height) in phone_windows {
    tab.resize(width, height)
    tab.click("Resume")
    expect_whole_game_in_window(tab, width, height)
    tab.click("Pause")
  }

  tab.click("Resume")
  play_ticks(tab, edit model, [true])
  wait(1600ms)
  expect tab.count(css("#portrait-Rufus .alarm")) == 6
  expect rows(tab).last() == "Day 7 -600 Chased off second try, 0"
  expect_results_to_fit(tab, model, ["Play again"])
}

test "both buttons fit the smallest windows" {
  set_time_limit(5m)
  tab = open_page()
  _ = play_days(tab, [Player { wins: 0, alarms: 3 }])
  expect notice_buttons(tab) == ["Play again", offer]
  for (width, height) in [(320, 568), (568, 320)] {
    tab.resize(width, height)
    expect not tab.overflows_horizontally(css("html, .season-results, .season-results button"))
  }
}

fn open_day_7_on_phone() -> (BrowserTab, Season) {
  tab = open_phone(360, 640)
  model = play_days(tab, List.filled(6, Player {}))
  tab.click("Next day")
  (tab, model)
}

// This starts the day, and plays none of it.
fn expect_day_7_to_fit(tab: BrowserTab, model: Season) {
  for (width, height) in phone_windows {
    tab.resize(width, height)
    expect_whole_game_in_window(tab, width, height)
  }

  tab.click("Start")
  for (width, height) in phone_windows {
    tab.resize(width, height)
    tab.click("Pause")
    tab.scroll_by(css(".score"), 0.0, 2000.0)
    tab.click("Resume")
    expect tab.count(css(".portrait")) == 6 and tab.texts(css(".gallery h2")) == ["Day 7 of 7"]
    expect_whole_game_in_window(tab, width, height)
    expect_portraits_to_be_whole(tab, model.today.garden)
  }

  tab.resize(360, 640)
}

fn expect_results_to_fit(tab: BrowserTab, model: Season, buttons: [Str]) {
  expect tab.texts(css(".season-results > footer button")).join(", ") == buttons.join(", ")
  for (width, height) in phone_windows {
    tab.resize(width, height)
    expect not tab.overflows_horizontally(css("html, .season-results, .gallery > header, .facts"))
    expect_rows_to_be_reached_by_touch(tab, model, width, height)
    expect_rows_to_be_reached_by_keyboard(tab, model, buttons, width, height)
  }
}

fn expect_portraits_of(tab: BrowserTab, day: Day) {
  expect tab.texts(css(".portrait h3")) == day.garden.watchers.map(watcher => watcher.name)
  expect score(tab) == "{day.score()}"
}

fn expect_rows_to_be_reached_by_touch(tab: BrowserTab, season: Season, width: Int, height: Int) {
  for i, day in season.days() {
    tab.tap(css("tbody tr:nth-child({i + 1})"))
    expect_in_window(tab, "tbody tr, .season-results > footer button", width, height)
    expect_portraits_of(tab, day)
  }

  tab.scroll_by(css(".score"), 0.0, 2000.0)
  expect_in_window(tab, ".portrait", width, height)
  tab.scroll_by(css(".score"), 0.0, -2000.0)
}

fn expect_rows_to_be_reached_by_keyboard(
  tab: BrowserTab,
  season: Season,
  buttons: [Str],
  width: Int,
  height: Int,
) {
  tab.focus("Play again")
  for i, day in reverse season.days() {
    tab.press("shift+tab")
    expect tab.is_focused("Day {i + 1}")
    tab.press(if i % 2 == 0 { "enter" } else { "space" })
    expect_portraits_of(tab, day)
  }

  // Tab goes past the other rows, and then to each button.
  for _ in 0..6 { tab.press("tab") }
  for button in buttons {
    tab.press("tab")
    expect tab.is_focused(button)
  }

  tab.press("tab")
  expect tab.is_focused(css(".gallery"))
  expect_in_window(tab, ".portrait", width, height)
}
