// What the page tests share. A frame is a tenth of a second, which is 24 ticks. That's 96 beats
// with folded feathers, and 24 while he flares.
import test_tabs { BrowserTab, TestColor, css, open_blank_tab, wait }
import ./players { Player }
import ./season { Season }

pub const offer = "Try this day again"

// Opening the page

// A small window and few frames keep the tests quick. `records` is saved before the page loads.
pub fn open_page(
  size: (Int, Int) = (500, 1000),
  has_touch: Bool = false,
  records: Str? = none,
) -> BrowserTab {
  tab = open_blank_tab()
  if has_touch { tab.add_touch_screen() }
  tab.store(:local, "records", records)
  tab.resize(size.0, size.1)
  tab.visit("/")
  tab.set_frame_rate(10)
  wait(200ms)
  tab
}

pub fn open_phone(width: Int, height: Int) -> BrowserTab {
  open_page(size: (width, height), has_touch: true)
}

// Opens the page, and starts a day.
pub fn start(garden: Str = "First Light") -> BrowserTab {
  tab = open_page()
  pick_garden(tab, garden)
  tab.click("Start")
  expect beat(tab) == 0
  tab
}

pub fn pick_garden(tab: BrowserTab, name: Str) { tab.click("{name}, 0 stars") }

pub fn choose_season(tab: BrowserTab, typed: Str) {
  tab.click("Season")
  tab.type("Season number", typed)
  tab.click("Begin season")
}

// Playing

pub fn flare(tab: BrowserTab, time: Duration) {
  tab.key_down("space")
  wait(time)
  tab.key_up("space")
}

// Rests and flares in turn, for exactly so many ticks each.
pub fn rest_and_flare(tab: BrowserTab, runs: [Int]) {
  for i, ticks in runs {
    is_held = i % 2 == 1
    if is_held { tab.key_down("space") }
    wait_ticks(tab, ticks, is_flaring: is_held)
    if is_held { tab.key_up("space") }
  }
}

pub fn wait_ticks(tab: BrowserTab, ticks: Int, is_flaring: Bool = false) {
  pace = if is_flaring { 1 } else { 4 }
  run_until(tab, beat(tab) + pace * ticks, pace)
  tab.set_frame_rate(10)
}

// The frames get shorter as the beat gets near, so that none runs past it.
fn run_until(tab: BrowserTab, goal: Int, pace: Int) {
  loop {
    ticks = (goal - beat(tab)) / pace
    expect ticks >= 0
    if ticks == 0 { return }
    rate = [10, 20, 50, 125, 250].first_where(it => it * ticks >= 240) else panic("250 will do")
    tab.set_frame_rate(rate)
    wait(1s / rate * (rate * ticks / 240))
  }
}

// Plays season 7 with a player for each day, and stops at the last one's results.
pub fn play_days(tab: BrowserTab, players: [Player]) -> Season {
  choose_season(tab, "7")
  var model = Season(7)
  for i, player in players {
    if i > 0 { tab.click("Next day") }
    play_day(tab, edit model, player)
  }

  model
}

// Plays the day that's waiting on the page to the very tick, and the model's day beside it.
pub fn play_day(tab: BrowserTab, edit model: Season, player: Player) {
  tab.click("Start")
  finish_day(tab, edit model, player)
}

pub fn finish_day(tab: BrowserTab, edit model: Season, player: Player) {
  play_ticks(tab, edit model, player.presses(model.today))
  wait(1600ms)
  model.pass_night()
}

pub fn play_ticks(tab: BrowserTab, edit model: Season, presses: [Bool]) {
  for i, is_held in presses {
    _ = model.tick(is_held)
    if presses.get(i + 1) == is_held { continue }
    if is_held { tab.key_down("space") }
    run_until(tab, model.today.beat, if is_held { 1 } else { 4 })
    if is_held { tab.key_up("space") }
    expect energy(tab) == model.today.energy
    expect tab.texts(css(".season-total b")) == [model.total().with_commas()]
  }

  tab.set_frame_rate(10)
}

// Reading the page

fn gauge(tab: BrowserTab, name: Str) -> Int {
  tab.attribute(css(".{name} progress"), "value")?.to_int() else panic("there's no gauge")
}

pub fn beat(tab: BrowserTab) -> Int { gauge(tab, "daylight") }

pub fn energy(tab: BrowserTab) -> Int { gauge(tab, "energy") }

// This lets two frames pass first.
pub fn is_flaring(tab: BrowserTab) -> Bool {
  wait(200ms)
  tab.count(css("#flare.flaring")) == 1
}

pub fn score(tab: BrowserTab) -> Text { tab.texts(css(".score b")).join("") }

// Which day it is, the season's total and the day's score.
pub fn standing(tab: BrowserTab) -> Text { tab.texts(css(".gallery > header > *")).join(", ") }

pub fn points(tab: BrowserTab) -> Text { tab.texts(css(".portrait .points")).join(" ") }

pub fn card(tab: BrowserTab, name: Str) -> Text { tab.texts(css("#portrait-{name}")).join("") }

// This is empty if her portrait doesn't show a worth.
pub fn worth(tab: BrowserTab, name: Str) -> Text {
  tab.texts(css("#portrait-{name} .worth")).join("")
}

// The hues of her marks, in order. Each has to be painted in the hue that a screen reader is told.
pub fn marks(tab: BrowserTab, name: Str) -> List<Text> {
  List.filled_by(tab.count(css("#portrait-{name} .mark")), i => {
    mark = css("#portrait-{name} .mark:nth-child({i + 1})")
    hue = tab.name_of(mark).strip_prefix("Wrong color: ") else panic("it doesn't say its hue")
    expect tab.is_visible(mark) and tab.attribute(mark, "class") == "mark sight-{hue}"
    "{hue}"
  })
}

pub fn notice_buttons(tab: BrowserTab) -> List<Text> { tab.texts(css(".notice > footer button")) }

pub fn outcome(tab: BrowserTab) -> Text { tab.texts(css(".outcome")).join("") }

pub fn rows(tab: BrowserTab) -> List<Text> {
  List.filled_by(tab.count(css("tbody tr")), i => {
    row = "tbody tr:nth-child({i + 1})"
    stars = tab.count(css("{row} .earned"))
    expect tab.name_of(css("{row} .stars")) == stars.with_noun("star", "stars")
    "{tab.texts(css(row)).join("")}, {stars}"
  })
}

pub fn best(tab: BrowserTab) -> Text { tab.texts(css(".best")).join("") }

pub fn best_offered(tab: BrowserTab, typed: Str) -> Text {
  tab.click("Season")
  tab.type("Season number", typed)
  offered = tab.texts(css(".chooser .best")).join("")
  tab.click("Cancel")
  offered
}

// Reading the pictures

pub const black = TestColor { r: 13, g: 12, b: 20, a: 255 }
pub const red = TestColor { r: 255, g: 46, b: 91, a: 255 }
pub const orange = TestColor { r: 255, g: 134, b: 41, a: 255 }
pub const gold = TestColor { r: 255, g: 220, b: 56, a: 255 }
pub const green = TestColor { r: 53, g: 236, b: 132, a: 255 }
pub const blue = TestColor { r: 51, g: 177, b: 255, a: 255 }
pub const violet = TestColor { r: 187, g: 107, b: 255, a: 255 }

// Leaves come in many shades, which are all a duller green than the fan's.
pub fn is_leafy(color: TestColor) -> Bool {
  color.r + 25 < color.g < 220 and color.b + 25 < color.g
}

// Reads the canvas at a point that's given in the garden's own coordinates.
pub fn color_in_garden(tab: BrowserTab, x: Int, y: Int) -> TestColor {
  scale = tab.bounding_box(css("#garden")).width / 1000.0
  tab.color_at(css("#garden"), F64(x) * scale, F64(y) * scale)
}

// Reads a watcher's picture at a point that's measured from the middle of what she saw.
pub fn color_in_portrait(tab: BrowserTab, name: Str, x: Int, y: Int) -> TestColor {
  picture = css("#portrait-{name} canvas")
  scale = tab.bounding_box(picture).width / 112.0
  tab.color_at(picture, F64(74 + x) * scale, F64(40 + y) * scale)
}

pub fn throat_seen_by(tab: BrowserTab, name: Str) -> TestColor {
  color_in_portrait(tab, name, 7, 6)
}
