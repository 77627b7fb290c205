// Playing by the keyboard.
import test_tabs { wait }
import ./rules/bench { Index }
import ./rules/pose { Pose }
import ./testing/player { Player, sit_down }

with test_tabs

fn press_times(player: Player, times: F64, forward: Str, back: Str) {
  for _ in 0..times.abs().round().to_int_clamped() {
    player.tab.press(if times > 0.0 { forward } else { back })
  }
}

// Slides the shard in hand as near to `center` as the keys' steps go.
fn steer(edit player: Player, index: Index, center: Point) {
  pose = player.bench.placements[index].pose
  way = (center - pose.center) / 16.0
  press_times(player, way.x, "right", "left")
  press_times(player, way.y, "down", "up")
  expect player.has_pinned(0)
  steps = Point { x: way.x.round(), y: way.y.round() }
  player.bench.set_pose(index, Pose { ..pose, center: pose.center + steps * 16.0 })
}

test "the pin glows when the keys bring a shard's center near" {
  set_time_limit(2m)
  var player = sit_down()
  player.tab.press("s")
  steer(edit player, 2, Point { x: -32.0 })
  wait(500ms)
  expect player.color_at(Point { x: 24.0 }).r > 100
}

test "wherever a loose shard lies, the keys are shown just what a pointer that holds it is" {
  set_time_limit(3m)
  var player = sit_down(is_still: true)

  // The first hint's chalk goes once another shard is picked up.
  for _ in 0..3 { player.tab.press("s") }
  turns: List<Index> = [1, 2, 0]
  for index in turns {
    placement = copy player.bench.placements[index]
    toward = Pose { turn: placement.pose.turn }.place(placement.outline.middle)
    outward = toward / toward.length()

    // A held shard casts a longer shadow, so these are on the far side of the pin.
    probes = [20.0, 35.0, 50.0].map(distance => outward * -distance)
    for distance in [130.0, 80.0, 40.0] {
      steer(edit player, index, outward * distance)
      by_key = (player.gauges(), probes.map(point => player.color_at(point)))
      player.point_at(player.middle(index))
      player.tab.pointer_down()
      expect (player.gauges(), probes.map(point => player.color_at(point))) == by_key
      player.tab.pointer_up()
    }

    player.tab.press("s")
  }
}

test "a cap can be restored with the keyboard alone" {
  set_time_limit(3m)
  player = sit_down()
  for index in [1, 2, 0] {
    center = player.bench.placements[index].pose.center
    press_times(player, center.x / 16.0, "left", "right")
    press_times(player, center.y / 16.0, "up", "down")
    player.tab.press("s")
  }

  expect player.has_pinned(3)

  press_times(player, -2.0, "m", "f")
  for index in [2, 0] {
    expect not player.tab.is_visible("Restored!")
    player.tab.press("s")
    behind = player.bench.placements[1].pose.turn - player.bench.placements[index].pose.turn
    for _ in 0..(behind.floor_mod(504) + 10) / 21 { player.tab.press("right") }
  }

  expect player.tab.is_visible("Restored!")
  for key in ["right", "m", "b"] { player.tab.press(key) }
  expect player.tab.is_visible("Restored!")
}

test "the count stops at 3 and at 10" {
  set_time_limit(2m)
  player = sit_down()
  press_times(player, 5.0, "m", "f")
  expect player.has_chosen(10)
  press_times(player, -9.0, "m", "f")
  expect player.has_chosen(3)
}

test "Escape cancels a drag, and B unpins a shard, but not from behind the instructions" {
  set_time_limit(2m)
  var player = sit_down()
  player.carry(0, Pose { turn: player.bench.placements[0].pose.turn })
  expect player.has_pinned(1)
  player.tab.press("escape")
  player.tab.pointer_up()
  expect player.has_pinned(0)

  player.pin(1)
  player.tab.click("How to play")
  player.tab.press("b")
  player.tab.click("Back to the bench")
  expect player.has_pinned(1)
  player.tab.press("b")
  expect player.has_pinned(0)
}

test "at 10, M leaves the copies off, and F brings them on" {
  set_time_limit(2m)
  var player = sit_down(is_still: true)
  player.pin_all()
  player.choose(10)
  player.tab.click("Copies")
  player.tab.press("m")
  expect player.has_chosen(10) and not player.has_copies()
  player.tab.press("f")
  expect player.has_chosen(9) and player.has_copies() and player.gauges() == ["100%", "36%"]
}
