import test_tabs { css, wait }
import ./player { Player, sit_down }
import ./rules/grid { wrapped }
import ./rules/pose { Pose }

with test_tabs

fn says(player: Player, start: Str) -> Bool {
  wait(100ms)
  player.tab.texts(css(".advice"))[0].starts_with(start)
}

test "a newcomer is shown one center, and each later hint has to be asked for" {
  set_time_limit(2m)
  var player = sit_down()
  expect says(player, "The chalk cross")
    and player.color_at(player.bench.pieces[1].pose.center).b == 255
  player.pin(1)
  expect says(player, "1 of 3 on the pin.")
  for index in [0, 2] { player.pin(index) }
  expect says(player, "Smears")

  for (count, words) in [
    (6, "This cap had fewer"),
    (4, "This cap had more"),
    (5, "That’s the right count."),
  ] {
    player.choose(count)
    expect says(player, "Smears")
    player.tab.click("Hint")
    expect says(player, words)
  }

  // Shard 0 starts 315 ticks behind shard 1, so its nearest match is one repeat behind.
  target = Pose { turn: wrapped(player.bench.pieces[1].pose.turn - 504) }
  colors = player.bench.pieces[0].outline.corners[40..60].map(
    corner => player.color_at(target.place(corner))
  )
  expect colors.count(color => color.b > color.r + 50) >= 6
}

test "shards that agree at too low a count leave gaps, and don't pass" {
  set_time_limit(2m)
  var player = sit_down()
  for index in [1, 0, 2] { player.pin(index) }
  player.choose(3)
  for index in [0, 2] { player.swing(index, 0) }
  expect says(player, "Nothing clashes, but there are gaps.") and player.gauges()[1] == "100%"
  player.choose(5)
  expect says(player, "Every copy agrees")
}
