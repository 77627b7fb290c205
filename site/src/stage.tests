// Dragging shards with a pointer.
import test_tabs
import ./rules/grid { point_at }
import ./rules/point { Point }
import ./rules/pose { Pose }
import ./testing/player { Player, left_swing, sit_down, stage }

with test_tabs

test "a shard is drawn where it's dragged, and drops onto the pin" {
  set_time_limit(2m)
  var player = sit_down()
  home = player.middle(0)
  expect player.color_at(home).a == 255 and player.has_pinned(0)
  player.slide(0, Point { x: 30.0 })
  expect player.color_at(home).a == 0 and player.has_pinned(0)
  player.pin(0)
  expect player.has_pinned(1)
}

test "a second finger can't take over a drag, and an interrupted one puts the shard back" {
  set_time_limit(2m)
  player = sit_down()
  (left, right) =
    (player.room.pixel_over(player.middle(0)), player.room.pixel_over(player.middle(2)))
  player.tab.finger_down(stage(), left.x, left.y)
  player.tab.finger_down(stage(), right.x, right.y, finger: 2)
  player.tab.finger_move(stage(), right.x - 300.0, right.y, finger: 2)
  player.tab.finger_up(finger: 2)
  expect player.color_at(player.middle(0)).a == 255
  player.tab.finger_move(stage(), left.x + 300.0, left.y)
  expect player.color_at(player.middle(0)).a == 0 and player.color_at(player.middle(2)).a == 255
  player.tab.cancel_touch()
  expect player.color_at(player.middle(0)).a == 255
}

test "the pin glows more as a held shard's center comes near" {
  set_time_limit(2m)
  var player = sit_down()
  var glows = List<Int>()
  for distance in [150.0, 70.0, 25.0] {
    player.carry(2, Pose { ..player.bench.placements[2].pose, center: Point { x: -distance } })
    glows.push(player.color_at(Point { x: 24.0 }).r)
    player.tab.pointer_up()
  }

  expect glows[0] < glows[1] < glows[2]
}

// With the copies off, takes the left shard over the pin, and straight out to where it fits.
fn swing_by_way_of_the_pin(player: Player) {
  player.tab.click("Copies")
  at_fit = player.take_hold(0).rotated(point_at(1.0, left_swing))
  player.point_at(at_fit * (6.0 / player.room.zoom / at_fit.length()))
  expect player.gauges() == ["37%", "–"]
  player.point_at(at_fit)
  expect player.gauges() == ["35%", "100%"]
  expect player.advice() == "These shards fit. Let go to solder."
}

test "a pinned shard doesn't turn while the pointer is over the pin, and follows it out again" {
  set_time_limit(2m)
  var player = sit_down(is_still: true)
  player.pin_all()
  swing_by_way_of_the_pin(player)
}

test "resizing the window puts a held shard back, and ends the drag" {
  set_time_limit(2m)
  var player = sit_down(is_still: true)
  player.pin_all()
  poses = player.saved().poses
  swing_by_way_of_the_pin(player)
  player.tab.resize(1100, 800)
  expect player.gauges() == ["37%", "–"] and player.tab.is_disabled("Solder")
  put_back = player.saved()
  expect put_back.poses == poses

  player.point_at(point_at(200.0, 1800))
  player.tab.pointer_up()
  expect player.gauges() == ["37%", "–"] and player.tab.is_disabled("Solder")
  expect player.saved() == put_back
}
