import test_tabs { BrowserTab, css, wait }
import ./helpers { beat, flare, open_page, pick_garden, start }

with test_tabs

test "opening the help pauses the day" {
  tab = start()
  tab.click("How to play")
  wait(1s)
  expect tab.is_visible("One button") and tab.is_visible("Worth and marks")
  expect tab.is_visible("Seasons") and tab.is_visible("A second try")
  tab.press("escape")
  expect not tab.is_visible("One button") and tab.is_visible("Paused")
  expect beat(tab) == 0
}

test "choosing another garden in the middle of a flash leaves that day behind" {
  tab = start(garden: "Figure of Eight")
  flare(tab, 300ms)
  pick_garden(tab, "First Light")
  expect tab.texts(css(".portrait h3")) == ["Poppy", "Fern", "Goldie"] and tab.is_visible("Start")
}

test "records that make no sense are ignored" {
  (stars, shown) = each((2, "First Light, 2 stars"), (9, "First Light, 0 stars"))
  records = `{"by_garden":{"First Light":{"score":1,"stars":N}}}`.replace("N", "{stars}")
  tab = open_page(records: records)
  expect tab.is_visible(shown)
}

test "muting is remembered, and Space still flares while that button has the focus" {
  tab = start()
  tab.click("Mute")
  flare(tab, 300ms)
  expect tab.texts(css(".energy")) == ["Energy 90%"]
  tab.reload()
  expect tab.is_visible("Unmute")
}

test "one record that makes no sense doesn't take the others with it" {
  set_time_limit(5m)
  tab = open_page(
    records: `{"by_garden":{"The Neighbor":{"score":1,"stars":9},"West Wind":{"score":700,"stars":3}}}`
  )

  expect tab.is_visible("The Neighbor, 0 stars") and tab.is_visible("West Wind, 3 stars")
  win_first_light(tab)
  tab.reload()
  expect tab.is_visible("First Light, 3 stars") and tab.is_visible("West Wind, 3 stars")
  expect tab.stored(:local, "records")
    == `{"by_garden":{"West Wind":{"score":700,"stars":3},"First Light":{"score":600,"stars":3}}}`
}

test "saved text that can't be read at all starts the records afresh" {
  set_time_limit(5m)
  tab = open_page(records: "oops")
  expect tab.count(css("nav button[aria-label$=', 0 stars']")) == 6
  win_first_light(tab)
  tab.reload()
  expect tab.is_visible("First Light, 3 stars") and tab.count(css("nav .earned")) == 3
}

fn win_first_light(tab: BrowserTab) {
  tab.click("Start")
  for gap in [7500ms, 7800ms, 20600ms] {
    wait(gap)
    flare(tab, 400ms)
  }

  expect tab.count(css(".portrait.won")) == 3
}
