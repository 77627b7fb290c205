// The Copies switch.
import test_tabs { TestColor, wait }
import ./rules/grid { point_at }
import ./rules/point { Point }
import ./rules/pose { Pose }
import ./testing/player { Player, sit_down }

with test_tabs

fn colors(player: Player, points: [Point]) -> List<TestColor> {
  wait(500ms)
  points[..min(points.size, 12)].map(point => player.color_at(point))
}

// The top right of the turntable, which the Desert Star's shards don't reach once they're pinned.
const far_side = List.filled_by(12, step => point_at(190.0, 1720 + step * 45))

fn is_bare(color: TestColor) -> Bool { (color.r, color.g, color.b) == (20, 29, 34) }

test "with the copies off there are no ghosts, and a shard catches on its fit" {
  set_time_limit(2m)
  var player = sit_down(is_still: true)
  player.pin_all()
  expect player.has_copies() and not colors(player, far_side).all(is_bare)
  player.tab.click("Copies")

  // They go at once, without waiting for the next picture.
  expect far_side.all(point => is_bare(player.color_at(point)))
  expect not player.has_copies() and player.gauges() == ["37%", "–"]
  expect colors(player, far_side).all(is_bare)

  player.turn_to(0, 8)
  expect player.lead(0) == 0 and player.gauges() == ["35%", "100%"]
}

// The overlap of the left and middle shards, with each of them on top, with copies and without.
fn overlaps(player: Player) -> List<List<TestColor>> {
  points = player.points_under([0, 1])
  expect points.size >= 12
  var seen = List<List<TestColor>>()
  for top in [0, 1] {
    _ = player.take_hold(top)
    player.tab.pointer_up()
    for _ in 0..2 {
      player.tab.press("c")
      seen.push(colors(player, points))
    }
  }

  seen
}

test "an overlap is sharp if it agrees and smeared if it clashes, whichever shard is on top" {
  set_time_limit(3m)
  var player = sit_down(is_still: true)
  player.pin_all()
  player.tab.press("c")
  player.turn_to(0, 8)

  // With copies, nothing is ever drawn over the top shard.
  [left, left_alone, middle, middle_alone] = overlaps(player) else panic("there are four")
  expect left_alone == left and middle_alone == middle

  player.turn_to(0, 90)
  [top, smear, other_top, other_smear] = overlaps(player) else panic("there are four")
  expect smear == other_smear and smear != top and smear != other_top
}

test "a loose shard that lies over another on the turntable is measured and smeared too" {
  set_time_limit(2m)
  var player = sit_down()
  player.pin(1)
  player.slide(0, player.bench.placements[0].pose.center + (player.middle(1) - player.middle(0)))
  points = player.points_under([0, 1])
  sharp = colors(player, points)
  player.tab.press("c")
  expect player.gauges()[1] == "0%" and colors(player, points) != sharp
}

test "with the copies off, nothing on the turntable depends on the count" {
  set_time_limit(2m)
  var player = sit_down(is_still: true)
  player.pin_all()

  // These are on the marks of 3 slices and of 10, and on the shards.
  marks = [210, 1050, -378, 630].map(tick => point_at(270.0, tick))
  points = marks + [player.middle(0), player.middle(1)] + far_side
  var with_copies = List<List<TestColor>>(), alone = List<(List<Text>, List<TestColor>)>()
  for count in [3, 10] {
    player.choose(count)
    with_copies.push(colors(player, marks))
    player.tab.press("c")
    alone.push((player.gauges(), colors(player, points)))
  }

  expect alone[0] == alone[1] and with_copies[0] != with_copies[1]
}

test "the verdict waits for the copies, even after a reload, and the present count brings them on" {
  set_time_limit(3m)
  var player = sit_down(is_still: true)
  player.pin_all()
  player.choose(5)
  player.tab.click("Copies")
  for index in [0, 2] { player.turn_to(index, 8) }
  expect player.gauges() == ["27%", "100%"] and player.tally() == "0 of 9 on the fence"
  player.tab.reload()
  wait(1s)
  expect not player.has_copies() and player.tally() == "0 of 9 on the fence"
  expect not player.tab.is_visible("Restored!")

  player.tab.click(each("Copies", "5 repeats"))
  wait(1s)
  expect player.tab.is_visible("Restored!") and player.tally() == "1 of 9 on the fence"
  player.tab.press("c")
  expect player.has_copies() and player.tab.is_disabled("Copies")
}

test "the switch does nothing while a shard is held, and each new bench has it on" {
  set_time_limit(2m)
  var player = sit_down()
  player.carry(0, Pose { turn: player.bench.placements[0].pose.turn })
  player.tab.press("c")
  player.tab.pointer_up()
  expect player.has_copies()
  player.tab.press("c")
  player.tab.click("Jetstream, in pieces")
  expect player.has_copies()
  player.tab.click("Desert Star, in pieces")
  expect not player.has_copies()
}
