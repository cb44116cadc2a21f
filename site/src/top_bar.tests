import test_tabs { css, open_blank_tab, wait }
import ./helpers { flare, start }

with test_tabs

test "opening the help pauses the day" {
  tab = start()
  tab.click("How to play")
  wait(1s)
  expect tab.is_visible("One button")
  tab.press("escape")
  expect not tab.is_visible("One button") and tab.is_visible("Paused")
  expect tab.attribute(css(".daylight progress"), "value") == "0"
}

test "choosing another garden in the middle of a flash leaves that day behind" {
  tab = start(garden: "Figure of Eight")
  flare(tab, 300ms)
  tab.click("First Light, 0 stars")
  expect tab.texts(css(".portrait h3")) == ["Poppy", "Fern", "Goldie"] and tab.is_visible("Start")
}

test "records that make no sense are ignored" {
  (stars, shown) = each((2, "First Light, 2 stars"), (9, "First Light, 0 stars"))
  tab = open_blank_tab()
  tab.store(
    :local,
    "records",
    `{"by_garden":{"First Light":{"score":1,"stars":N}}}`.replace("N", "{stars}"),
  )
  tab.visit("/")
  expect tab.is_visible(shown)
}

test "muting is remembered, and Space still flares while that button has the focus" {
  tab = start()
  tab.click("Mute")
  flare(tab, 300ms)
  expect tab.texts(css(".energy")) == ["Energy 90%"]
  tab.reload()
  expect tab.is_visible("Unmute")
}
