import test_tabs
import ./helpers { start }

with test_tabs

test "the page survives random use" {
  set_time_limit(5m)
  start().run_random_steps(30)
}
