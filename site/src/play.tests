import test_tabs { css, wait }
import ./helpers {
  beat, choose_season, color_in_garden, energy, flare, open_page, pick_garden, play_day,
  rest_and_flare, score, standing,
}
import ./players { Player }
import ./season { Season }

with test_tabs

test "a season's day waits at dawn with its portraits and his energy, until it's started" {
  set_time_limit(2m)
  tab = open_page()
  choose_season(tab, "7")
  wait(1s)
  expect tab.texts(css(".portrait h3")) == ["Fern", "Lilac", "Tansy", "Spike"]
  expect tab.texts(css(".gauge")) == ["Energy 100%", "Dive 1 of 4"]
  expect tab.texts(css("nav [aria-pressed=true]")) == ["Season"]
  expect beat(tab) == 0
  expect not tab.is_visible("Demonstration")
  match each("button", "space", "enter", "garden", "space, unfocused") {
    "button" => tab.click("Start")
    "garden" => tab.click(css("#garden"))
    "space, unfocused" => {
      tab.click(css("h1"))
      tab.press("space")
    }
    key => tab.press(key)
  }

  wait(200ms)
  expect beat(tab) == 192 and energy(tab) == 720
  flare(tab, 100ms)
  expect energy(tab) == 696
}

test "energy carries over from day to day, even after a win on its last tick" {
  set_time_limit(10m)
  tab = open_page()
  choose_season(tab, "7")
  var model = Season(7)
  for day, (at_dawn, flaring) in [(720, 300), (720, 600), (600, 600)] {
    expect energy(tab) == at_dawn
    expect standing(tab) == "Day {day + 1} of 7, Total {(600 * day).with_commas()}, Score 0"
    play_day(tab, edit model, Player { waste: flaring - 216 })
    expect energy(tab) == at_dawn - flaring and tab.is_visible("Every heart is yours")
    expect tab.count(css(".results .earned")) == 3 and not tab.is_visible("Play again")
    tab.press("enter")
  }

  // Lilac saw 15 ticks of wrong hues on day 3, while he was courting another.
  expect energy(tab) == 480 and standing(tab) == "Day 4 of 7, Total 1,793, Score 0"
  expect tab.stored(:local, "records") is none

  // No day can be played again by itself.
  tab.click("Start")
  tab.click("Pause")
  tab.click("Start over")
  expect energy(tab) == 720 and standing(tab) == "Day 1 of 7, Total 0, Score 0"
  expect tab.is_focused("Start")
}

test "choosing a garden, pressing Season or reloading abandons the season" {
  set_time_limit(2m)
  tab = open_page()
  choose_season(tab, "7")
  tab.click("Start")
  flare(tab, 300ms)
  match each("garden", "season", "reload") {
    "garden" => pick_garden(tab, "First Light")
    "season" => {
      tab.click("Season")
      tab.click("Cancel")
    }
    else => tab.reload()
  }

  expect tab.is_visible("Demonstration") and tab.texts(css(".gallery h2")) == ["First Light"]
  expect tab.count(css(".season-total")) == 0
}

test "pressing Season in a season goes back to the garden that was chosen before it" {
  set_time_limit(2m)
  tab = open_page()
  pick_garden(tab, "West Wind")
  choose_season(tab, "7")
  tab.click("Start")
  rest_and_flare(tab, [80, 72])
  expect score(tab) == "200"
  tab.click("Season")
  tab.click("Cancel")
  expect tab.is_visible("Demonstration") and tab.texts(css(".gallery h2")) == ["West Wind"]
  expect tab.name_of(css("nav [aria-pressed=true]")) == "West Wind, 0 stars"
  expect tab.stored_keys(:local).is_empty()
}

test "the same day of another season gets its own backdrop" {
  set_time_limit(2m)
  tab = open_page()
  hills = ["7", "8", "7"].map(number => {
    choose_season(tab, number)
    wait(200ms)
    [100, 300, 500, 700, 900].map(x => color_in_garden(tab, x, 420))
  })

  expect hills[0] != hills[1] and hills[0] == hills[2]
}
