import test_tabs { BrowserTab, css }
import ./helpers {
  best, best_offered, card, choose_season, energy, flare, marks, open_page, outcome, play_day,
  play_days, points, rows, standing, throat_seen_by,
}
import ./players { Player }

with test_tabs

test "being worn out on day 1 ends the season, and playing again begins it afresh" {
  set_time_limit(3m)
  tab = open_page()
  _ = play_days(tab, [Player { waste: 720, wins: 0 }])
  expect tab.is_visible("He's worn out") and energy(tab) == 0
  expect outcome(tab) == "Season 7: 0 days won, 0 points"
  expect rows(tab) == ["Day 1 0 Worn out, 0"]
  tab.click("Play again")
  expect energy(tab) == 720 and standing(tab) == "Day 1 of 7, Total 0, Score 0"
  expect tab.texts(css(".tag")) == ["Season 7"] and tab.is_focused("Start")
}

test "a season ends with a row for each day, which shows that day's portraits as they were" {
  set_time_limit(10m)
  tab = open_page()
  choose_season(tab, "7")
  var model = Season(7), kept = List<List<Text>>()
  for player in [Player { wrong_ticks: 70 }, Player { wrong_ticks: 40, alarms: 1 }] {
    play_day(tab, edit model, player)
    kept.push(portraits(tab))
    tab.click("Next day")
  }

  play_day(tab, edit model, Player { wins: 1, alarms: 1 })
  kept.push(portraits(tab))
  expect tab.is_visible("The day is over")
  expect outcome(tab) == "Season 7: 2 days won, 1,145 points"
  expect rows(tab) == ["Day 1 565 Won, 3", "Day 2 480 Won, 1", "Day 3 100 Sunset, 0"]
  expect points(tab) == "+200 0 0 -100 0" and standing(tab) == "Day 3 of 7, Total 1,145, Score 100"

  tab.click("Day 1")
  expect points(tab) == "+165 +200 +200 0" and standing(tab) == "Day 1 of 7, Total 1,145, Score 565"
  expect marks(tab, "Fern") == ["violet"]
  for day in [2, 3, 1] {
    tab.click("Day {day}")
    expect portraits(tab) == kept[day - 1]
    expect tab.texts(css("[aria-current=true]")) == ["Day {day}"]
  }

  expect best(tab) == "Your best for this number is 2 days and 1,145 points."
  tab.click("Play again")
  expect points(tab) == "0 0 0 0" and standing(tab) == "Day 1 of 7, Total 0, Score 0"
  tab.reload()
  expect best_offered(tab, "007") == "Your best for this number is 2 days and 1,145 points."
  expect best_offered(tab, "8") == "You have no best for this number yet."
}

// All that each portrait says, with its marks, its dots and the color in its picture.
fn portraits(tab: BrowserTab) -> List<Text> {
  tab.texts(css(".portrait h3")).map(name => {
    throat = throat_seen_by(tab, name)
    dots = tab.count(css("#portrait-{name} .good"))
    "{card(tab, name)} {marks(tab, name).join(" ")} {dots} {throat.r} {throat.g} {throat.b}"
  })
}

const garden_records = `{"by_garden":{"West Wind":{"score":700,"stars":3}}}`

// The record under 9 makes no sense.
const saved_seasons = `{"by_number":{"7":{"days_won":2,"points":1145},"8":{"days_won":1,"points":500},"9":{"days_won":9,"points":1}}}`

// This tab doesn't hear of the seasons before its own season ends.
fn save_in_another_tab(tab: BrowserTab) {
  tab.store(:local, "records", garden_records)
  tab.store(:local, "seasons", saved_seasons, is_heard: false)
}

test "as many days with fewer points don't replace a number's best" {
  set_time_limit(10m)
  tab = open_page()
  save_in_another_tab(tab)
  _ = play_days(tab, [Player { alarms: 1 }, Player {}, Player { waste: 720, wins: 0 }])
  expect outcome(tab) == "Season 7: 2 days won, 1,100 points"
  expect best(tab) == "Your best for this number is 2 days and 1,145 points."
  expect tab.stored(:local, "seasons") == saved_seasons
}

test "more days with fewer points do, and every other sound record is kept" {
  set_time_limit(10m)
  tab = open_page()
  save_in_another_tab(tab)
  _ = play_days(tab, [
    Player { alarms: 1, wrong_ticks: 84 },
    Player { alarms: 2, wrong_ticks: 100 },
    Player { alarms: 2 },
    Player { alarms: 3, wins: 0 },
  ])

  expect outcome(tab) == "Season 7: 3 days won, 900 points"
  expect rows(tab).last() == "Day 4 -300 Chased off, 0"
  expect best(tab) == "Your best for this number is 3 days and 900 points."
  tab.reload()
  expect best_offered(tab, "8") == "Your best for this number is 1 day and 500 points."
  expect tab.stored(:local, "seasons")
    == `{"by_number":{"7":{"days_won":3,"points":900},"8":{"days_won":1,"points":500}}}`
  expect tab.stored(:local, "records") == garden_records and tab.is_visible("West Wind, 3 stars")
}

test "a season that's abandoned after four won days saves nothing" {
  set_time_limit(10m)
  tab = open_page()
  seasons = `{"by_number":{"9":{"days_won":9,"points":1},"7":{"days_won":3,"points":900}}}`
  tab.store(:local, "seasons", seasons)
  _ = play_days(tab, [Player {}, Player {}, Player {}, Player {}])
  tab.click("Next day")
  expect tab.texts(css(".gallery h2")) == ["Day 5 of 7"]
  expect best_offered(tab, "7") == "Your best for this number is 3 days and 900 points."
  expect best_offered(tab, "9") == "You have no best for this number yet."
  expect tab.stored(:local, "seasons") == seasons and tab.stored(:local, "records") is none
}

test "a season is saved as it ends, even if it's left before its results appear" {
  set_time_limit(2m)
  tab = open_page()
  choose_season(tab, "7")
  tab.click("Start")

  // Tansy sees gold at dawn, so he wins her before he's worn out.
  flare(tab, 3100ms)
  expect tab.is_visible("Out of energy") and tab.count(css(".season-results")) == 0
  expect best_offered(tab, "7") == "Your best for this number is 0 days and 200 points."
}
