// The page as a whole.
import test_tabs
import ./testing/player { sit_down }

with test_tabs

test "clicking about at random breaks nothing" {
  set_time_limit(2m)
  expect sit_down().tab.run_random_steps(30) succeeds
}
