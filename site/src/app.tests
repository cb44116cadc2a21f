import test_tabs { TestColor, css, wait }
import ./helpers { color_in_garden, flare, gold, green, orange, start }

with test_tabs

test "the sun crosses the sky" {
  sunlight = TestColor { r: 255, g: 253, b: 240, a: 255 }
  tab = start()
  wait(100ms)
  expect color_in_garden(tab, 50, 180) == sunlight
  wait(4s)
  expect color_in_garden(tab, 50, 180) != sunlight
  expect color_in_garden(tab, 148, 135) == sunlight
}

test "each admirer wears a heart in her favorite hue" {
  tab = start()
  wait(100ms)
  expect color_in_garden(tab, 72, 178) == orange
  expect color_in_garden(tab, 122, 388) == green
  expect color_in_garden(tab, 928, 508) == gold
}

test "the busiest gardens fit a phone" {
  set_time_limit(2m)
  tab = start(garden: each("The Neighbor", "Figure of Eight"))
  tab.resize(360, 740)
  flare(tab, 300ms)
  expect not tab.overflows_horizontally(css("html, .facts"))
}

test "the page survives random use" {
  set_time_limit(5m)
  start().run_random_steps(30)
}

test "an admirer's heart rides her band of the fan, as far out as she is" {
  set_time_limit(2m)
  tab = start()
  wait(8100ms)
  expect color_in_garden(tab, 129, 252) == orange
}
