import test_tabs { BrowserTab, becomes_true, css, wait }
import ./gardens { gardens }
import ./helpers {
  choose_season, energy, flare, open_page, pick_garden, rest_and_flare, score, start,
}

with test_tabs

test "the demonstration plays by itself, and Space starts a fresh day" {
  tab = open_page(size: (1280, 800))
  wait(800ms)
  expect tab.is_visible("Demonstration") and score(tab) == "200"
  tab.press("space")
  wait(200ms)
  expect score(tab) == "0" and tab.texts(css(".energy")) == ["Energy 100%"]
}

test "a perfect day earns three stars, and the key that's still held doesn't skip them" {
  set_time_limit(5m)
  tab = start()

  // These flashes begin at beats 7200, 14784 and 34656.
  for gap in [7500ms, 7800ms] {
    wait(gap)
    flare(tab, 400ms)
  }

  wait(20600ms)
  tab.key_down("space")
  wait(2s)
  tab.key_repeat("space")
  tab.key_up("space")
  expect tab.is_visible("Every heart is yours") and tab.is_visible("600 points")
  expect tab.texts(css(".results .earned"))
    == ["Win every admirer", "Do it with no alarms", "Do it with 510 points"]
  expect tab.is_visible("Your best win here is 600.")
  tab.click("Next garden")
  expect tab.texts(css(".gallery h2")) == ["The Neighbor"]
  tab.reload()
  expect tab.is_visible("First Light, 3 stars") and tab.count(css("nav .earned")) == 3
}

test "a clumsy win earns two stars, and keeps what another tab has saved meanwhile" {
  set_time_limit(5m)
  tab = start()

  // Poppy gets red from beat 50, which wears her bonus away. The later flashes are a perfect day's.
  flare(tab, 1200ms)
  for gap in [7200ms, 7800ms] {
    wait(gap)
    flare(tab, 400ms)
  }

  other_tabs = `{"by_garden":{"West Wind":{"score":700,"stars":3}}}`
  tab.store(:local, "records", other_tabs, is_heard: false)
  wait(20600ms)
  flare(tab, 2s)
  expect tab.is_visible("500 points") and tab.is_visible("Your best win here is 500.")
  expect tab.texts(css(".results .earned")) == ["Win every admirer", "Do it with no alarms"]
  expect tab.name_of(css(".results li:last-child span")) == "Missed"
  tab.reload()
  expect tab.is_visible("First Light, 2 stars") and tab.is_visible("West Wind, 3 stars")
  expect tab.count(css("nav .earned")) == 5
}

test "the demonstration starts over once it has won, and earns the player nothing" {
  set_time_limit(5m)
  tab = open_page()
  pick_garden(tab, "The Neighbor")
  expect becomes_true(30s, () => score(tab) == "400")
  expect becomes_true(30s, () => score(tab) == "0")
  expect tab.is_visible("Demonstration") and tab.stored(:local, "records") is none
}

test "a day that ends with admirers waiting earns no stars" {
  set_time_limit(5m)
  tab = start()
  wait(7500ms)
  flare(tab, 400ms)
  wait(34s)
  expect tab.is_visible("The day is over") and tab.is_visible("200 points")
  expect tab.count(css(".results .earned")) == 0 and not tab.is_visible("Next garden")
  expect tab.texts(css(".results button")) == ["Play again"]
  expect tab.stored(:local, "records") is none
  tab.click("Play again")
  expect score(tab) == "0" and tab.is_enabled("Hold to flare")
}

test "the last garden leads nowhere, and neither that nor its best win carries into a season" {
  set_time_limit(5m)
  tab = start(garden: "Figure of Eight")
  rest_and_flare(tab, [143, 72, 609, 72, 5537, 72])
  wait(1600ms)
  expect tab.is_visible("Every heart is yours") and tab.is_visible("600 points")
  expect tab.count(css(".results .earned")) == 3
  expect tab.texts(css(".results button")) == ["Play again"] and tab.is_focused("Play again")

  tab.click("Play again")
  wait(58s)
  expect tab.is_visible("The day is over") and tab.is_visible("0 points")
  expect tab.texts(css(".results .muted")) == ["Your best win here is 600."]
  expect tab.count(css(".results .earned")) == 0 and tab.is_visible("Figure of Eight, 3 stars")

  choose_season(tab, "7")
  tab.click("Start")
  rest_and_flare(tab, [80, 72, 1826, 58, 1685, 14, 1607, 72])
  wait(1600ms)
  expect tab.is_visible("600 points") and tab.count(css(".results .muted")) == 0
  expect tab.texts(css(".results button")) == ["Next day"] and tab.is_focused("Next day")
}

test "a press on the garden starts the day, as does Space when no button has the focus" {
  tab = open_page(size: (1280, 800))
  if each(true, false) {
    tab.click(css("#garden"))
  } else {
    tab.click(css("h1"))
    tab.press("space")
  }

  wait(100ms)
  expect tab.is_enabled("Hold to flare") and energy(tab) == 720
}

// Rufus sees three flashes, and the third ends the day as it begins.
fn alarm_rufus_three_times(tab: BrowserTab) {
  wait(3600ms)
  for _ in 0..3 {
    wait(100ms)
    flare(tab, 100ms)
  }
}

test "a flare that comes just too late doesn't skip the results" {
  set_time_limit(2m)
  tab = start(garden: "The Neighbor")
  alarm_rufus_three_times(tab)
  tab.key_down("space")
  wait(2s)
  tab.key_repeat("space")
  tab.key_up("space")
  expect tab.is_visible("Chased out of the garden")
}

test "whenever a key goes down before the results, it does nothing but flare" {
  set_time_limit(3m)
  (key, focus) = each(("space", "Hold to flare"), ("space", "Mute"), ("enter", "Hold to flare"))
  tab = start(garden: "The Neighbor")

  // This window is short enough to scroll.
  tab.resize(500, 600)
  expect tab.bounding_box(css("main")).height > 600.0
  tab.focus(focus)
  top = tab.bounding_box(css("#garden")).y
  alarm_rufus_three_times(tab)

  // The results come after a second and a half. The key is tapped until then, and then held.
  for _ in 0..4 {
    tab.press(key)
    wait(300ms)
    expect tab.bounding_box(css("#garden")).y == top and tab.is_visible("Mute")
  }

  tab.key_down(key)
  for _ in 0..4 {
    wait(200ms)
    tab.key_repeat(key)
  }

  tab.key_up(key)
  expect tab.is_visible("Chased out of the garden")

  // A new press is meant for the results, even if it's a long one.
  tab.key_down(key)
  tab.key_repeat(key)
  tab.key_up(key)
  expect tab.is_enabled("Hold to flare")
}

test "the demonstration shows its last win in the score" {
  set_time_limit(3m)
  tab = open_page()
  expect becomes_true(30s, () => score(tab) == "400")
  expect becomes_true(30s, () => score(tab) != "400")
  expect score(tab) == "600"
}

test "every demonstration keeps all its wins on the portraits until the last burst has faded" {
  set_time_limit(5m)
  garden = gardens[each(0..gardens.size)]
  admirers = garden.watchers.count(watcher => watcher.role != :rival)
  tab = open_page()
  pick_garden(tab, garden.name)
  expect becomes_true(60s, () => tab.count(css(".portrait.won")) == admirers)
  wait(1300ms)
  expect tab.count(css(".portrait.won")) == admirers and score(tab) == "{200 * admirers}"
  expect becomes_true(1s, () => tab.count(css(".portrait.won")) < admirers)
  expect tab.is_visible("Demonstration")
}
