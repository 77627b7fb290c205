// Soldering, and how a piece then moves and looks.
import json
import test_tabs { wait }
import ./rules/grid { wrapped }
import ./rules/spot
import ./testing/player { Player, sit_down }
import ./testing/saves { bench_key, saved_fence }
import ./testing/words { held_by_solder, whole }

with test_tabs

const star_key = bench_key(:desert_star)

// The Desert Star with its copies off, and its left shard fitted to the middle one.
fn fitted() -> Player {
  var player = sit_down(is_still: true)
  player.pin_all()
  player.tab.click("Copies")
  expect player.tab.is_disabled("Solder") and player.tab.is_disabled("Unsolder")
  player.turn_to(0, 8)
  expect player.lead(0) == 0 and not player.tab.is_disabled("Solder")
  player
}

fn soldered() -> Player {
  player = fitted()
  player.tab.click("Solder")
  expect player.tab.is_disabled("Solder") and not player.tab.is_disabled("Unsolder")
  player
}

test "three shards are soldered one by one, and then only the count is left to find" {
  set_time_limit(3m)
  var player = soldered()
  player.turn_to(2, -8)
  player.tab.press("j")
  expect player.saved().soldered == [0, 1, 2] and player.gauges() == ["27%", "100%"]
  player.choose(3)
  expect player.has_copies() and player.gauges() == ["83%", "100%"]
  player.choose(7)
  expect player.gauges() == ["100%", "34%"]
  player.choose(5)
  wait(1s)
  expect player.tab.is_visible("Restored!") and player.tally() == "1 of 9 on the fence"

  player.tab.press("u")
  expect player.tab.is_disabled("Unsolder") and player.tab.stored(:local, star_key) is none
}

// Gives the middle shard's turn.
fn expect_whole(player: Player, right_turn: Int) -> Int {
  expect player.has_pinned(3) and player.lead(0) == 0 and player.saved().soldered == [0, 1]
  expect player.saved().poses[2].turn == right_turn
  player.saved().poses[1].turn
}

test "a piece swings as one, and stays whole and on the pin until it's unsoldered" {
  set_time_limit(4m)
  var player = soldered()
  (start, right) = (player.bench.placements[1].pose.turn, player.bench.placements[2].pose.turn)
  player.turn_by(0, -100)
  expect (expect_whole(player, right) - (start - 100)).abs() <= 1
  player.turn_by(1, -100)
  swung = expect_whole(player, right)
  expect (swung - (start - 200)).abs() <= 2
  for key in ["left", "left", "right"] { player.tab.press(key) }
  expect expect_whole(player, right) == swung - 21
  player.catch_up()

  player.hold_far_off(0, 0)
  expect player.has_pinned(3) and player.advice() == held_by_solder
  player.tab.pointer_up()
  pulled = expect_whole(player, right)
  expect player.advice() == held_by_solder
  player.tab.press("left")
  expect player.advice() != held_by_solder
  player.tab.press("right")
  player.tab.press("b")
  expect expect_whole(player, right) == pulled and player.advice() == held_by_solder

  player.catch_up()
  player.hold_turned(0, -300)
  player.tab.press("escape")
  player.tab.pointer_up()
  expect expect_whole(player, right) == pulled

  player.tab.resize(390, 800)
  player.tab.reload()
  expect not player.has_copies() and not player.tab.is_disabled("Unsolder")
  for key in ["left", "right"] { player.tab.press(key) }
  expect expect_whole(player, right) == pulled

  player.tab.click("Unsolder")
  player.tab.press("left")
  expect player.lead(0) == -21 and player.saved().poses[1].turn == pulled
  player.tab.press("b")
  expect player.has_pinned(2)
}

test "with the copies on, a piece catches on the third shard's copies" {
  set_time_limit(3m)
  var player = soldered()
  player.choose(5)
  player.hold_turned(0, player.lead(2) - 512)
  expect player.gauges() == ["100%", "100%"] and not player.tab.is_visible("Restored!")
  player.tab.pointer_up()
  expect player.tab.is_visible("Restored!")
  turns = saved_fence(player.tab).trophies[0].turns
  expect turns[0] == turns[1] and wrapped(turns[2] - turns[1]) == 504
}

test "a shard that matches only another's copies can't be soldered" {
  set_time_limit(2m)
  var player = sit_down(is_still: true)
  player.pin_all()
  player.choose(5)
  player.turn_to(0, -500)
  before = player.saved()
  player.tab.press("j")
  expect player.lead(0) == -504 and player.tab.is_disabled("Solder") and player.saved() == before
  expect player.tab.is_disabled("Unsolder")
}

test "solder and unsolder do nothing while a shard is held" {
  set_time_limit(3m)
  player = fitted()
  for (key, before, after) in [("j", 0, 2), ("u", 2, 0)] {
    _ = player.take_hold(0)
    player.tab.press(key)
    player.tab.pointer_up()
    expect player.saved().soldered.size == before
    player.tab.press(key)
    expect player.saved().soldered.size == after
  }
}

test "a piece has a seam of solder where a loose fit has an edge" {
  set_time_limit(3m)
  player = fitted()
  (left, middle) = (player.bench.placements[0], player.bench.placements[1])
  crossing = left.outline.corners
    .map(corner => left.pose.place(corner))
    .filter(point => middle.pose.spot_under(middle.shard.value, point) != spot.nothing)
  probes = List.filled_by(5, step => crossing[crossing.size * (step + 1) / 6])
  wait(500ms)
  expect probes.map(point => player.color_at(point)).all(color => color.r > color.b + 30)
  player.tab.click("Solder")
  expect probes.map(point => player.color_at(point)).all(color => color.b >= color.r)
}

test "a piece that's let go far off the turntable is told of its solder only if the cap is wrong" {
  set_time_limit(3m)
  var player = soldered()
  player.choose(5)
  (miss, words) = each((0, whole), (60, held_by_solder))
  player.hold_far_off(0, player.lead(2) - 504 + miss)
  expect (player.gauges() == ["100%", "100%"]) == (miss == 0)
  player.tab.pointer_up()
  wait(5s)
  expect player.tab.is_visible("Restored!") == (miss == 0) and player.advice() == words
}

test "a save whose soldered shard has been turned comes back so, with no solder" {
  set_time_limit(3m)
  player = soldered()
  var draft = player.saved()
  draft.poses[0].turn = wrapped(draft.poses[1].turn + 100)
  player.tab.store(:local, star_key, json.encode(draft))
  player.tab.reload()
  expect player.has_pinned(3) and player.tab.is_disabled("Unsolder")
  player.tab.press("s")
  expect player.lead(0) == 100 and player.saved().soldered == [] and not player.has_copies()
}
