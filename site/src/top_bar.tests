import test_tabs { css, wait }
import ./helpers { beat, flare, pick_garden, start }

with test_tabs

test "opening the help pauses the day" {
  tab = start()
  tab.click("How to play")
  wait(1s)
  expect tab.is_visible("One button") and tab.is_visible("Worth and marks")
  expect tab.is_visible("Seasons") and tab.is_visible("A second try")
  tab.press("escape")
  expect not tab.is_visible("One button") and tab.is_visible("Paused")
  expect beat(tab) == 0
}

test "choosing another garden in the middle of a flash leaves that day behind" {
  tab = start(garden: "Figure of Eight")
  flare(tab, 300ms)
  pick_garden(tab, "First Light")
  expect tab.texts(css(".portrait h3")) == ["Poppy", "Fern", "Goldie"] and tab.is_visible("Start")
}

test "muting is remembered, and Space still flares while that button has the focus" {
  tab = start()
  tab.click("Mute")
  flare(tab, 300ms)
  expect tab.texts(css(".energy")) == ["Energy 90%"]
  tab.reload()
  expect tab.is_visible("Unmute")
}
