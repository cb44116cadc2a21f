import test_tabs { BrowserTab, css, wait }
import ./helpers {
  best, best_offered, card, choose_season, energy, flare, marks, open_page, outcome, play_day,
  play_days, points, rest_and_flare, rows, score, standing, start, throat_seen_by,
}
import ./players { Player }

with test_tabs

// A day

test "a perfect day earns three stars, and the key that's still held doesn't skip them" {
  set_time_limit(5m)
  tab = start()

  // These flashes begin at beats 7200, 14784 and 34656.
  for gap in [7500ms, 7800ms] {
    wait(gap)
    flare(tab, 400ms)
  }

  wait(20600ms)
  tab.key_down("space")
  wait(2s)
  tab.key_repeat("space")
  tab.key_up("space")
  expect tab.is_visible("Every heart is yours") and tab.is_visible("600 points")
  expect tab.texts(css(".results .earned"))
    == ["Win every admirer", "Do it with no alarms", "Do it with 510 points"]
  expect tab.is_visible("Your best win here is 600.")
  tab.click("Next garden")
  expect tab.texts(css(".gallery h2")) == ["The Neighbor"]
  tab.reload()
  expect tab.is_visible("First Light, 3 stars") and tab.count(css("nav .earned")) == 3
}

test "a clumsy win earns two stars, and keeps what another tab has saved meanwhile" {
  set_time_limit(5m)
  tab = start()

  // Poppy gets red from beat 50, which wears her bonus away. The later flashes are a perfect day's.
  flare(tab, 1200ms)
  for gap in [7200ms, 7800ms] {
    wait(gap)
    flare(tab, 400ms)
  }

  other_tabs = `{"by_garden":{"West Wind":{"score":700,"stars":3}}}`
  tab.store(:local, "records", other_tabs, is_heard: false)
  wait(20600ms)
  flare(tab, 2s)
  expect tab.is_visible("500 points") and tab.is_visible("Your best win here is 500.")
  expect tab.texts(css(".results .earned")) == ["Win every admirer", "Do it with no alarms"]
  expect tab.name_of(css(".results li:last-child span")) == "Missed"
  tab.reload()
  expect tab.is_visible("First Light, 2 stars") and tab.is_visible("West Wind, 3 stars")
  expect tab.count(css("nav .earned")) == 5
}

test "a day that ends with admirers waiting earns no stars" {
  set_time_limit(5m)
  tab = start()
  wait(7500ms)
  flare(tab, 400ms)
  wait(34s)
  expect tab.is_visible("The day is over") and tab.is_visible("200 points")
  expect tab.count(css(".results .earned")) == 0 and not tab.is_visible("Next garden")
  expect tab.texts(css(".results button")) == ["Play again"]
  expect tab.stored(:local, "records") is none
  tab.click("Play again")
  expect score(tab) == "0" and tab.is_enabled("Hold to flare")
}

test "the last garden leads nowhere, and neither that nor its best win carries into a season" {
  set_time_limit(5m)
  tab = start(garden: "Figure of Eight")
  rest_and_flare(tab, [143, 72, 609, 72, 5537, 72])
  wait(1600ms)
  expect tab.is_visible("Every heart is yours") and tab.is_visible("600 points")
  expect tab.count(css(".results .earned")) == 3
  expect tab.texts(css(".results button")) == ["Play again"] and tab.is_focused("Play again")

  tab.click("Play again")
  wait(58s)
  expect tab.is_visible("The day is over") and tab.is_visible("0 points")
  expect tab.texts(css(".results .muted")) == ["Your best win here is 600."]
  expect tab.count(css(".results .earned")) == 0 and tab.is_visible("Figure of Eight, 3 stars")

  choose_season(tab, "7")
  tab.click("Start")
  rest_and_flare(tab, [80, 72, 1826, 58, 1685, 14, 1607, 72])
  wait(1600ms)
  expect tab.is_visible("600 points") and tab.count(css(".results .muted")) == 0
  expect tab.texts(css(".results button")) == ["Next day"] and tab.is_focused("Next day")
}

// A season

test "being worn out on day 1 ends the season, and playing again begins it afresh" {
  set_time_limit(3m)
  tab = open_page()
  _ = play_days(tab, [Player { waste: 720, wins: 0 }])
  expect tab.is_visible("He's worn out") and energy(tab) == 0
  expect outcome(tab) == "Season 7: 0 days won, 0 points"
  expect rows(tab) == ["Day 1 0 Worn out, 0"]
  tab.click("Play again")
  expect energy(tab) == 720 and standing(tab) == "Day 1 of 7, Total 0, Score 0"
  expect tab.texts(css(".tag")) == ["Season 7"] and tab.is_focused("Start")
}

test "a season ends with a row for each day, which shows that day's portraits as they were" {
  set_time_limit(10m)
  tab = open_page()
  choose_season(tab, "7")
  var model = Season(7), kept = List<List<Text>>()
  for player in [Player { wrong_ticks: 70 }, Player { wrong_ticks: 40, alarms: 1 }] {
    play_day(tab, edit model, player)
    kept.push(portraits(tab))
    tab.click("Next day")
  }

  play_day(tab, edit model, Player { wins: 1, alarms: 1 })
  kept.push(portraits(tab))
  expect tab.is_visible("The day is over")
  expect outcome(tab) == "Season 7: 2 days won, 1,145 points"
  expect rows(tab) == ["Day 1 565 Won, 3", "Day 2 480 Won, 1", "Day 3 100 Sunset, 0"]
  expect points(tab) == "+200 0 0 -100 0" and standing(tab) == "Day 3 of 7, Total 1,145, Score 100"

  tab.click("Day 1")
  expect points(tab) == "+165 +200 +200 0" and standing(tab) == "Day 1 of 7, Total 1,145, Score 565"
  expect marks(tab, "Fern") == ["violet"]
  for day in [2, 3, 1] {
    tab.click("Day {day}")
    expect portraits(tab) == kept[day - 1]
    expect tab.texts(css("[aria-current=true]")) == ["Day {day}"]
  }

  expect best(tab) == "Your best for this number is 2 days and 1,145 points."
  tab.click("Play again")
  expect points(tab) == "0 0 0 0" and standing(tab) == "Day 1 of 7, Total 0, Score 0"
  tab.reload()
  expect best_offered(tab, "007") == "Your best for this number is 2 days and 1,145 points."
  expect best_offered(tab, "8") == "You have no best for this number yet."
}

// All that each portrait says, with its marks, its dots and the color in its picture.
fn portraits(tab: BrowserTab) -> List<Text> {
  tab.texts(css(".portrait h3")).map(name => {
    throat = throat_seen_by(tab, name)
    dots = tab.count(css("#portrait-{name} .good"))
    "{card(tab, name)} {marks(tab, name).join(" ")} {dots} {throat.r} {throat.g} {throat.b}"
  })
}
