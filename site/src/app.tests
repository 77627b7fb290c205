import test_tabs { css, wait }
import ./rules/grid { point_at, wrapped }
import ./rules/point { Point }
import ./rules/pose { Pose }
import ./testing/player { Player, sit_down, stage }

with test_tabs

test "a shard is drawn where it's dragged, and drops onto the pin" {
  set_time_limit(2m)
  var player = sit_down()
  home = player.middle(0)
  expect player.color_at(home).a == 255 and player.has_pinned(0)
  player.slide(0, Point { x: 30.0 })
  expect player.color_at(home).a == 0 and player.has_pinned(0)
  player.pin(0)
  expect player.has_pinned(1)
}

test "a second finger can't take over a drag, and an interrupted one puts the shard back" {
  set_time_limit(2m)
  player = sit_down()
  (left, right) =
    (player.room.pixel_over(player.middle(0)), player.room.pixel_over(player.middle(2)))
  player.tab.finger_down(stage(), left.x, left.y)
  player.tab.finger_down(stage(), right.x, right.y, finger: 2)
  player.tab.finger_move(stage(), right.x - 300.0, right.y, finger: 2)
  player.tab.finger_up(finger: 2)
  expect player.color_at(player.middle(0)).a == 255
  player.tab.finger_move(stage(), left.x + 300.0, left.y)
  expect player.color_at(player.middle(0)).a == 0 and player.color_at(player.middle(2)).a == 255
  player.tab.cancel_touch()
  expect player.color_at(player.middle(0)).a == 255
}

test "ghosts come only from shards on the turntable, and there are as many as were chosen" {
  set_time_limit(2m)
  var player = sit_down()
  player.slide(1, player.bench.placements[1].pose.center + Point { x: 450.0 })
  expect player.gauges() == ["0%", "–"]

  player.pin(0)
  for count in [3, 4] {
    player.choose(count)
    wait(2s)

    // There's a ghost at each repeat, and the dark turntable shows halfway between them.
    for half in 1..2 * count {
      color = player.color_at(player.middle(0).rotated(point_at(1.0, half * 1260 / count)))
      expect (color.r > 55) == (half % 2 == 0)
    }
  }
}

test "the gauges are full only once the last shard has caught" {
  set_time_limit(2m)
  var player = sit_down()
  player.nearly_restore()
  player.swing(2, 1, miss: 25)
  expect player.gauges()[1] != "100%"
  player.swing(2, 1)
  expect player.gauges() == ["100%", "100%"]
}

test "ghosts whirl into place, unless the player has asked for less motion" {
  set_time_limit(2m)
  var player = sit_down()
  is_reduced = each(false, true)
  player.tab.set_reduced_motion(is_reduced)
  player.choose(3)
  wait(100ms)
  last_ghost = player.middle(1).rotated(point_at(1.0, 1680))
  expect (player.color_at(last_ghost).r > 55) == is_reduced
  wait(1s)
  expect player.color_at(last_ghost).r > 55
}

// Whether there's chrome or red enamel at each tenth of a turn from a spoke of the Desert Star.
fn star_pattern(player: Player) -> Text {
  List
    .filled_by(10, tenth => {
      color = player.color_at(point_at(118.0, player.bench.placements[1].pose.turn + tenth * 252))
      if color.r > 130 and color.r > 2 * color.g { "red" } else { "chrome" }
    })
    .join(" ")
}

test "a passing restoration is filled in as the shards lay, and can't then be disturbed" {
  set_time_limit(2m)
  var player = sit_down()
  player.restore()
  expect star_pattern(player) == "chrome red ".repeat(5).trim()
  expect player.tab.is_disabled("6 repeats")
  player.swing(2, 1, miss: 200)
  expect player.gauges() == ["100%", "100%"] and player.tab.is_disabled("6 repeats")
}

test "the verdict waits for the shard to be let go" {
  set_time_limit(2m)
  var player = sit_down()
  player.nearly_restore()
  player.carry(2, Pose { turn: wrapped(player.bench.placements[1].pose.turn + 504) })
  expect player.gauges() == ["100%", "100%"] and not player.tab.is_disabled("6 repeats")
  player.tab.pointer_up()
  expect player.tab.is_disabled("6 repeats")
}

test "the pin glows more as a held shard's center comes near" {
  set_time_limit(2m)
  var player = sit_down()
  var glows = List<Int>()
  for distance in [150.0, 70.0, 25.0] {
    player.carry(2, Pose { ..player.bench.placements[2].pose, center: Point { x: -distance } })
    glows.push(player.color_at(Point { x: 24.0 }).r)
    player.tab.pointer_up()
  }

  expect glows[0] < glows[1] < glows[2]
}

test "the sound stays off after a reload" {
  set_time_limit(2m)
  tab = sit_down().tab
  expect tab.attribute("Sound", "aria-pressed") == "true"
  tab.click("Sound")
  tab.reload()
  expect tab.attribute("Sound", "aria-pressed") == "false"
}

test "when the window shrinks to a phone's, the page fits and the shards can still be pinned" {
  set_time_limit(2m)
  tab = sit_down().tab
  tab.resize(360, 680)
  var player = Player(tab)
  expect not player.tab.overflows_horizontally(css("html"))
  player.pin_all()
  expect player.has_pinned(3)
}

test "pictures that are still being made for one find never show on another" {
  set_time_limit(2m)
  player = sit_down()
  probes = List.filled_by(12, step => point_at(140.0, step * 210))
  before = (player.gauges(), probes.map(point => player.color_at(point)))
  for title in ["Jetstream", "Party Line", "Desert Star"] {
    player.tab.click("{title}, in pieces")
    wait(if title == "Jetstream" { 5ms } else { 135ms })
  }

  wait(2s)
  expect (player.gauges(), probes.map(point => player.color_at(point))) == before
}

test "clicking about at random breaks nothing" {
  set_time_limit(2m)
  expect sit_down().tab.run_random_steps(30) succeeds
}
