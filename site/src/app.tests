// The page as a whole.
import test_tabs { wait }
import ./testing/player { left_swing, right_swing, sit_down }

with test_tabs

test "the example in README.md plays just as it's shown" {
  set_time_limit(3m)
  var player = sit_down()
  expect player.tab.is_visible("1957 Desert Star") and player.number() == "No. 1"
  expect player.advice().starts_with("The chalk cross")
  player.pin_all()
  expect player.gauges() == ["100%", "37%"]
  player.tab.click("Copies")

  expect player.middle(0).x > 0.0
  player.turn_by(0, left_swing)
  expect player.gauges() == ["35%", "100%"]
  expect player.advice() == "These shards fit. You can solder now."
  player.tab.click("Solder")
  player.turn_by(2, right_swing)
  player.tab.click("Solder")
  expect player.advice() == "The shards are all one piece. Now choose how many repeats."

  player.choose(3)
  expect player.has_copies() and player.gauges() == ["83%", "100%"]
  expect player.advice() == "Nothing clashes, but there are gaps. Try more repeats."
  player.choose(5)
  expect player.gauges() == ["100%", "100%"]
  wait(5s)
  expect player.tally() == "1 of 9 on the fence"
}

test "clicking about at random breaks nothing" {
  set_time_limit(2m)
  expect sit_down().tab.run_random_steps(30) succeeds
}
