import test_tabs { BrowserTab, css }
import ./helpers { choose_season, energy, marks, open_page, play_day, standing }
import ./players { Player }

with test_tabs

fn rows(tab: BrowserTab) -> List<Text> {
  List.filled_by(tab.count(css("tbody tr")), i => {
    row = "tbody tr:nth-child({i + 1})"
    stars = tab.count(css("{row} .earned"))
    expect tab.name_of(css("{row} .stars")) == stars.with_noun("star", "stars")
    "{tab.texts(css(row)).join("")}, {stars}"
  })
}

fn points(tab: BrowserTab) -> Text { tab.texts(css(".portrait .points")).join(" ") }

test "being worn out on day 1 ends the season, and playing again begins it afresh" {
  set_time_limit(3m)
  tab = open_page()
  choose_season(tab, "7")
  var model = Season(7)
  play_day(tab, edit model, Player { waste: 720, wins: 0 })
  expect tab.is_visible("He's worn out") and energy(tab) == 0
  expect tab.texts(css(".outcome")) == ["Season 7: 0 days won, 0 points"]
  expect rows(tab) == ["Day 1 0 Worn out, 0"]
  tab.click("Play again")
  expect energy(tab) == 720 and standing(tab) == "Day 1 of 7, Total 0, Score 0"
  expect tab.texts(css(".tag")) == ["Season 7"] and tab.is_focused("Start")
}

test "a season ends with a row for each day, which shows that day's portraits as they were" {
  set_time_limit(10m)
  tab = open_page()
  choose_season(tab, "7")
  var model = Season(7), kept = List<List<Text>>()
  for player in [Player { wrong_ticks: 70 }, Player { wrong_ticks: 40, alarms: 1 }] {
    play_day(tab, edit model, player)
    kept.push(portraits(tab))
    tab.click("Next day")
  }

  play_day(tab, edit model, Player { wins: 1, alarms: 1 })
  kept.push(portraits(tab))
  expect tab.is_visible("The day is over")
  expect tab.texts(css(".outcome")) == ["Season 7: 2 days won, 1,145 points"]
  expect rows(tab) == ["Day 1 565 Won, 3", "Day 2 480 Won, 1", "Day 3 100 Sunset, 0"]
  expect points(tab) == "+200 0 0 -100 0" and standing(tab) == "Day 3 of 7, Total 1,145, Score 100"

  tab.click("Day 1")
  expect points(tab) == "+165 +200 +200 0" and standing(tab) == "Day 1 of 7, Total 1,145, Score 565"
  expect marks(tab, "Fern") == ["violet"]
  for day in [2, 3, 1] {
    tab.click("Day {day}")
    expect portraits(tab) == kept[day - 1]
    expect tab.texts(css("[aria-current=true]")) == ["Day {day}"]
  }

  tab.click("Play again")
  expect points(tab) == "0 0 0 0" and standing(tab) == "Day 1 of 7, Total 0, Score 0"
}

// All that each portrait says, with its marks, its dots and the color in its picture.
fn portraits(tab: BrowserTab) -> List<Text> {
  tab.texts(css(".portrait h3")).map(name => {
    throat = helpers.throat_seen_by(tab, name)
    dots = tab.count(css("#portrait-{name} .good"))
    "{helpers.card(tab, name)} {marks(tab, name).join(" ")} {dots} {throat.r} {throat.g} {throat.b}"
  })
}
