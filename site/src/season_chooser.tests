import test_tabs { css, open_blank_tab, role, wait }
import ./helpers { choose_season, energy, flare, open_page, standing, start }

with test_tabs

// The tests' clock starts at 09:00 UTC on 1 March 2027, which is 23:00 the day before in Honolulu.
test "Season offers the date where the player is, on the day that it's pressed" {
  set_time_limit(2m)
  tab = open_blank_tab()
  tab.set_time_zone("Pacific/Honolulu")
  tab.visit("/")
  tab.set_frame_rate(10)
  for offered in ["20270228", "20270301"] {
    tab.click("Season")
    expect tab.value("Season number") == offered and tab.is_focused("Season number")
    tab.press("enter")
    expect tab.texts(css(".tag")) == ["Season {offered}"] and tab.is_focused("Start")
    tab.hide()
    wait(1h)
    tab.show()
  }
}

test "any whole number from 1 to 99999999 is taken, whatever zeros or spaces come with it" {
  set_time_limit(2m)
  tab = open_page()
  for (typed, number) in [("1", 1), ("99999999", 99999999), ("007", 7), (" 7 ", 7)] {
    choose_season(tab, typed)
    expect tab.texts(css(".tag")) == ["Season {number}"]
    expect standing(tab) == "Day 1 of 7, Total 0, Score 0"
  }
}

test "anything else is refused with a message, and starts nothing" {
  set_time_limit(2m)
  tab = open_page()
  tab.click("Season")
  for typed in ["0", "100000000", "-3", "2.5", "abc", ""] {
    tab.type("Season number", typed)
    expect tab.count(role(:alert)) == 0
    tab.click("Begin season")
    expect tab.texts(role(:alert)) == ["Type a whole number from 1 to 99999999."]
  }

  tab.click("Cancel")
  expect tab.is_visible("Demonstration") and tab.texts(css(".gallery h2")) == ["First Light"]
}

test "a space in the field doesn't start a day" {
  tab = open_page()
  tab.click("Season")
  tab.type("Season number", "7")
  tab.press_in("Season number", "space")
  wait(200ms)
  expect tab.value("Season number") == "7 " and tab.count(css("#flare")) == 0
}

test "in one of the six gardens, Season only pauses the day until a season is begun" {
  tab = start()
  flare(tab, 300ms)
  tab.click("Season")
  wait(1s)
  tab.press("escape")
  expect tab.is_visible("Paused") and energy(tab) == 648
}
