// What the advice and Solder offer while a shard is held, and what then comes of letting go.
import test_tabs { wait }
import ./player { Player, all_pinned }
import ./rules/hint { matching_turn }

with test_tabs

// These swings, at 7 ticks to a degree, fit the outer shards of No. 1 to the middle one.
const left_swing = 45 * 7
const right_swing = -86 * 7

const smears = "Smears are where copies clash. Try another count, or swing a shard around the pin."
const let_go = "That’s it. Let go!"
const whole = "Every copy agrees, and there isn’t a gap."

// The advice, and whether Solder is lit.
fn offer(player: Player) -> (Text, Bool) { (player.advice(), not player.tab.is_disabled("Solder")) }

test "a held fit offers solder, until letting go would restore the cap" {
  set_time_limit(3m)
  var player = all_pinned()
  player.choose(5)
  player.hold_turned(0, left_swing)
  expect player.gauges() == ["100%", "42%"]
  expect offer(player) == ("{smears} Let go to solder.", true)
  player.tab.pointer_up()
  expect offer(player) == ("{smears} You can solder now.", true)

  player.catch_up()
  player.hold_turned(2, right_swing)
  expect player.gauges() == ["100%", "100%"]
  expect offer(player) == (let_go, false)
  player.tab.pointer_up()
  expect offer(player) == (whole, false) and player.tab.is_visible("Restored!")
}

test "a winning swing onto a soldered piece offers no solder, and can still be canceled" {
  set_time_limit(3m)
  var player = all_pinned()
  player.tab.click("Copies")
  player.turn_by(0, left_swing)
  player.tab.click("Solder")
  player.choose(5)
  player.hold_turned(2, right_swing)
  expect offer(player) == (let_go, false)
  player.tab.press("escape")
  wait(5s)
  expect player.advice().starts_with("Smears are where copies clash")
  expect player.tally() == "0 of 9 on the fence"
}

test "a bench that's right but for its copies still offers solder" {
  set_time_limit(3m)
  var player = all_pinned()
  player.choose(5)
  player.tab.click("Copies")
  player.turn_by(0, left_swing)
  player.hold_turned(2, right_swing)
  expect player.gauges() == ["27%", "100%"]
  expect offer(player) == ("These shards fit. Let go to solder.", true)
  player.tab.pointer_up()
  expect offer(player) == ("These shards fit. You can solder now.", true)
}

test "the offer of solder follows a count that's changed during the drag" {
  set_time_limit(3m)
  var player = all_pinned()
  player.tab.click("Copies")
  player.turn_by(0, left_swing)
  player.hold_turned(2, right_swing)
  player.tab.press("f")
  expect player.has_chosen(6) and offer(player) == ("{smears} Let go to solder.", true)
  player.tab.press("f")
  expect player.has_chosen(5) and offer(player) == (let_go, false)
  player.tab.press("m")
  expect player.has_chosen(6) and offer(player) == ("{smears} Let go to solder.", true)
  player.tab.pointer_up()
  player.tab.click("Solder")
  expect player.saved().soldered == [0, 1, 2]
}

test "following the hints on the Desert Star's No. 2 ends with no offer of solder" {
  set_time_limit(3m)
  var player = all_pinned()
  player.ask_for(2)
  for index in [1, 0, 2] { player.pin(index) }
  player.choose(3)
  for index in [0, 2] {
    player.tab.click("Hint")
    expect player.advice().starts_with("That’s the right count. Now swing")
    to_chalk = matching_turn(player.bench, index) - player.bench.pieces[index].pose.turn
    if index == 0 { player.turn_by(index, to_chalk) } else { player.hold_turned(index, to_chalk) }
  }

  expect player.gauges() == ["100%", "100%"]
  expect offer(player) == (let_go, false)
  player.tab.pointer_up()
  expect offer(player) == (whole, false) and player.tab.is_visible("Restored!")
}
