// When the verdict comes, and what it then allows.
import test_tabs { css, wait }
import ./rules/grid { point_at, wrapped }
import ./rules/pose { Pose }
import ./testing/player { Player, sit_down, stage }
import ./testing/saves { fence_key }

with test_tabs

// Whether there's chrome or red enamel at each tenth of a turn from a spoke of the Desert Star.
fn star_pattern(player: Player) -> Text {
  List
    .filled_by(10, tenth => {
      color = player.color_at(point_at(118.0, player.bench.placements[1].pose.turn + tenth * 252))
      if color.r > 130 and color.r > 2 * color.g { "red" } else { "chrome" }
    })
    .join(" ")
}

test "a passing restoration is filled in as the shards lay, and can't then be disturbed" {
  set_time_limit(2m)
  var player = sit_down()
  player.restore()
  expect star_pattern(player) == "chrome red ".repeat(5).trim()
  expect player.tab.is_disabled("6 repeats")
  player.swing(2, 1, miss: 200)
  expect player.gauges() == ["100%", "100%"] and player.tab.is_disabled("6 repeats")
}

test "the verdict waits for the shard to be let go" {
  set_time_limit(2m)
  var player = sit_down()
  player.nearly_restore()
  player.carry(2, Pose { turn: wrapped(player.bench.placements[1].pose.turn + 504) })
  expect player.gauges() == ["100%", "100%"] and not player.tab.is_disabled("6 repeats")
  player.tab.pointer_up()
  expect player.tab.is_disabled("6 repeats")
}

test "nothing is saved for a match that's only held, and then canceled" {
  set_time_limit(2m)
  var player = sit_down()
  player.nearly_restore()
  player.carry(2, Pose { turn: player.bench.placements[1].pose.turn })
  expect player.gauges() == ["100%", "100%"]
  player.tab.press("escape")
  player.tab.pointer_up()
  wait(1s)
  expect player.tab.stored(:local, fence_key) is none and not player.tab.is_visible("Restored!")
}

test "a bench that comes right while a shard is held isn't lost by opening another" {
  set_time_limit(2m)
  var player = sit_down()
  player.nearly_restore()
  player.choose(3)
  for index in [0, 2] { player.swing(index, 0) }

  // One finger rests on a shard, which holds up the verdict, while the other hand moves on.
  held = player.room.pixel_over(player.middle(2))
  player.tab.finger_down(stage(), held.x, held.y)
  player.choose(5)
  expect player.gauges() == ["100%", "100%"] and not player.tab.is_visible("Restored!")
  player.tab.click("Jetstream, in pieces")
  player.tab.finger_up()
  player.tab.click(css("#nail-desert_star"))
  wait(5s)
  expect player.tally() == "1 of 9 on the fence"
}
