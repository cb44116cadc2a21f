import test_tabs { css, wait }
import ./helpers { is_flaring, start }

with test_tabs

test "a full tank is three seconds of flaring" {
  set_time_limit(2m)
  tab = start()
  expect tab.texts(css(".gauge")) == ["Energy 100%", "Dive 1 of 5"]
  tab.key_down("space")
  wait(1s)
  expect tab.texts(css(".energy")) == ["Energy 67%"]
  wait(2s)
  expect not is_flaring(tab) and tab.is_visible("Out of energy")
  tab.key_up("space")
  wait(7100ms)
  expect tab.texts(css(".gauge")) == ["Energy 34%", "Dive 2 of 5"]
}
