// Saving the player's best results on the page, and reading them back.
import test_tabs { BrowserTab, css, wait }
import ./helpers { best, best_offered, choose_season, flare, open_page, outcome, play_days, rows }
import ./players { Player }

with test_tabs

// The six gardens

test "records that make no sense are ignored" {
  (stars, shown) = each((2, "First Light, 2 stars"), (9, "First Light, 0 stars"))
  records = `{"by_garden":{"First Light":{"score":1,"stars":N}}}`.replace("N", "{stars}")
  tab = open_page(records: records)
  expect tab.is_visible(shown)
}

test "one record that makes no sense doesn't take the others with it" {
  set_time_limit(5m)
  tab = open_page(
    records: `{"by_garden":{"The Neighbor":{"score":1,"stars":9},"West Wind":{"score":700,"stars":3}}}`
  )

  expect tab.is_visible("The Neighbor, 0 stars") and tab.is_visible("West Wind, 3 stars")
  win_first_light(tab)
  tab.reload()
  expect tab.is_visible("First Light, 3 stars") and tab.is_visible("West Wind, 3 stars")
  expect tab.stored(:local, "records")
    == `{"by_garden":{"West Wind":{"score":700,"stars":3},"First Light":{"score":600,"stars":3}}}`
}

test "saved text that can't be read at all starts the records afresh" {
  set_time_limit(5m)
  tab = open_page(records: "oops")
  expect tab.count(css("nav button[aria-label$=', 0 stars']")) == 6
  win_first_light(tab)
  tab.reload()
  expect tab.is_visible("First Light, 3 stars") and tab.count(css("nav .earned")) == 3
}

fn win_first_light(tab: BrowserTab) {
  tab.click("Start")
  for gap in [7500ms, 7800ms, 20600ms] {
    wait(gap)
    flare(tab, 400ms)
  }

  expect tab.count(css(".portrait.won")) == 3
}

// Seasons

const stored_gardens = `{"by_garden":{"West Wind":{"score":700,"stars":3}}}`

// The record under 9 makes no sense.
const stored_seasons = `{"by_number":{"7":{"days_won":2,"points":1145},"8":{"days_won":1,"points":500},"9":{"days_won":9,"points":1}}}`

// This tab doesn't hear of the seasons before its own season ends.
fn save_in_another_tab(tab: BrowserTab) {
  tab.store(:local, "records", stored_gardens)
  tab.store(:local, "seasons", stored_seasons, is_heard: false)
}

test "as many days with fewer points don't replace a number's best" {
  set_time_limit(10m)
  tab = open_page()
  save_in_another_tab(tab)
  _ = play_days(tab, [Player { alarms: 1 }, Player {}, Player { waste: 720, wins: 0 }])
  expect outcome(tab) == "Season 7: 2 days won, 1,100 points"
  expect best(tab) == "Your best for this number is 2 days and 1,145 points."
  expect tab.stored(:local, "seasons") == stored_seasons
}

test "more days with fewer points do, and every other sound record is kept" {
  set_time_limit(10m)
  tab = open_page()
  save_in_another_tab(tab)
  _ = play_days(tab, [
    Player { alarms: 1, wrong_ticks: 84 },
    Player { alarms: 2, wrong_ticks: 100 },
    Player { alarms: 2 },
    Player { alarms: 3, wins: 0 },
  ])

  expect outcome(tab) == "Season 7: 3 days won, 900 points"
  expect rows(tab).last() == "Day 4 -300 Chased off, 0"
  expect best(tab) == "Your best for this number is 3 days and 900 points."
  tab.reload()
  expect best_offered(tab, "8") == "Your best for this number is 1 day and 500 points."
  expect tab.stored(:local, "seasons")
    == `{"by_number":{"7":{"days_won":3,"points":900},"8":{"days_won":1,"points":500}}}`
  expect tab.stored(:local, "records") == stored_gardens and tab.is_visible("West Wind, 3 stars")
}

test "a season that's abandoned after four won days saves nothing" {
  set_time_limit(10m)
  tab = open_page()
  seasons = `{"by_number":{"9":{"days_won":9,"points":1},"7":{"days_won":3,"points":900}}}`
  tab.store(:local, "seasons", seasons)
  _ = play_days(tab, [Player {}, Player {}, Player {}, Player {}])
  tab.click("Next day")
  expect tab.texts(css(".gallery h2")) == ["Day 5 of 7"]
  expect best_offered(tab, "7") == "Your best for this number is 3 days and 900 points."
  expect best_offered(tab, "9") == "You have no best for this number yet."
  expect tab.stored(:local, "seasons") == seasons and tab.stored(:local, "records") is none
}

test "a season is saved as it ends, even if it's left before its results appear" {
  set_time_limit(2m)
  tab = open_page()
  choose_season(tab, "7")
  tab.click("Start")

  // Tansy sees gold at dawn, so he wins her before he's worn out.
  flare(tab, 3100ms)
  expect tab.is_visible("Out of energy") and tab.count(css(".season-results")) == 0
  expect best_offered(tab, "7") == "Your best for this number is 0 days and 200 points."
}
