import test_tabs
import ./rules/grid { point_at }
import ./testing/player { Player, left_swing, sit_down }

with test_tabs

// With the copies off, takes the left shard over the pin, and straight out to where it fits.
fn swing_by_way_of_the_pin(player: Player) {
  player.tab.click("Copies")
  at_fit = player.take_hold(0).rotated(point_at(1.0, left_swing))
  player.point_at(at_fit * (6.0 / player.room.zoom / at_fit.length()))
  expect player.gauges() == ["37%", "–"]
  player.point_at(at_fit)
  expect player.gauges() == ["35%", "100%"]
  expect player.advice() == "These shards fit. Let go to solder."
}

test "a pinned shard doesn't turn while the pointer is over the pin, and follows it out again" {
  set_time_limit(2m)
  var player = sit_down(is_still: true)
  player.pin_all()
  swing_by_way_of_the_pin(player)
}

test "resizing the window puts a held shard back, and ends the drag" {
  set_time_limit(2m)
  var player = sit_down(is_still: true)
  player.pin_all()
  poses = player.saved().poses
  swing_by_way_of_the_pin(player)
  player.tab.resize(1100, 800)
  expect player.gauges() == ["37%", "–"] and player.tab.is_disabled("Solder")
  put_back = player.saved()
  expect put_back.poses == poses

  player.point_at(point_at(200.0, 1800))
  player.tab.pointer_up()
  expect player.gauges() == ["37%", "–"] and player.tab.is_disabled("Solder")
  expect player.saved() == put_back
}
