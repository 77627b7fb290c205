// When the advice and the button offer solder, and what then comes of letting go.
import test_tabs { wait }
import ./rules/grid { repeat_width, wrapped }
import ./rules/hint { matching_turn }
import ./rules/pose { Pose }
import ./rules/room { desk }
import ./testing/player { Player, left_swing, right_swing, sit_down }
import ./testing/samples { soldered_by, solved, star }
import ./testing/saves { bench_key, bench_text }
import ./testing/tabs { open_page }
import ./testing/words { held_by_solder, let_go, whole }

with test_tabs

const smears = "Smears are where copies clash. Try another count, or swing a shard around the pin."

// The advice, and whether Solder is lit.
fn offer(player: Player) -> (Text, Bool) { (player.advice(), not player.tab.is_disabled("Solder")) }

test "a held fit offers solder, until letting go would restore the cap" {
  set_time_limit(3m)
  var player = sit_down(is_still: true)
  player.pin_all()
  player.choose(5)
  player.hold_turned(0, left_swing)
  expect player.gauges() == ["100%", "42%"]
  expect offer(player) == ("{smears} Let go to solder.", true)
  player.tab.pointer_up()
  expect offer(player) == ("{smears} You can solder now.", true)

  player.catch_up()
  player.hold_turned(2, right_swing)
  expect player.gauges() == ["100%", "100%"]
  expect offer(player) == (let_go, false)
  player.tab.pointer_up()
  expect offer(player) == (whole, false) and player.tab.is_visible("Restored!")
}

test "a winning swing onto a soldered piece offers no solder, and can still be canceled" {
  set_time_limit(3m)
  var player = sit_down(is_still: true)
  player.pin_all()
  player.tab.click("Copies")
  player.turn_by(0, left_swing)
  player.tab.click("Solder")
  player.choose(5)
  player.hold_turned(2, right_swing)
  expect offer(player) == (let_go, false)
  player.tab.press("escape")
  wait(5s)
  expect player.advice().starts_with("Smears are where copies clash")
  expect player.tally() == "0 of 9 on the fence"
}

test "a bench that's right but for its copies still offers solder" {
  set_time_limit(3m)
  var player = sit_down(is_still: true)
  player.pin_all()
  player.choose(5)
  player.tab.click("Copies")
  player.turn_by(0, left_swing)
  player.hold_turned(2, right_swing)
  expect player.gauges() == ["27%", "100%"]
  expect offer(player) == ("These shards fit. Let go to solder.", true)
  player.tab.pointer_up()
  expect offer(player) == ("These shards fit. You can solder now.", true)
}

test "the offer of solder follows a count that's changed during the drag" {
  set_time_limit(3m)
  var player = sit_down(is_still: true)
  player.pin_all()
  player.tab.click("Copies")
  player.turn_by(0, left_swing)
  player.hold_turned(2, right_swing)
  player.tab.press("f")
  expect player.has_chosen(6) and offer(player) == ("{smears} Let go to solder.", true)
  player.tab.press("f")
  expect player.has_chosen(5) and offer(player) == (let_go, false)
  player.tab.press("m")
  expect player.has_chosen(6) and offer(player) == ("{smears} Let go to solder.", true)
  player.tab.pointer_up()
  player.tab.click("Solder")
  expect player.saved().soldered == [0, 1, 2]
}

test "following the hints on the Desert Star's No. 2 ends with no offer of solder" {
  set_time_limit(3m)
  var player = sit_down(is_still: true)
  player.pin_all()
  player.ask_for(2)
  player.pin_all()
  player.choose(3)
  for index in [0, 2] {
    player.tab.click("Hint")
    expect player.advice().starts_with("That’s the right count. Now swing")
    to_chalk = matching_turn(player.bench, index) - player.bench.placements[index].pose.turn
    if index == 0 { player.turn_by(index, to_chalk) } else { player.hold_turned(index, to_chalk) }
  }

  expect player.gauges() == ["100%", "100%"]
  expect offer(player) == (let_go, false)
  player.tab.pointer_up()
  expect offer(player) == (whole, false) and player.tab.is_visible("Restored!")
}

type LastMove = swing_shard | swing_piece | pin_shard

// Makes the move that leaves the right shard at this lead from the other two, and keeps hold.
fn holding(move: LastMove, lead: Int, count: Int, has_copies: Bool) -> Player {
  var bench = solved(star)
  bench.count = count
  bench.has_copies = has_copies
  bench.set_pose(2, Pose { turn: wrapped(if move == :pin_shard { lead } else { lead + 100 }) })
  if move == :swing_piece { bench = soldered_by(bench, 0) }
  if move == :pin_shard { bench.send_home(2, desk) }

  stored = [(bench_key(:desert_star), bench_text(bench))]
  var player = Player(open_page(stored: stored, is_still: true))
  bench.move_room(desk, player.room)
  player.bench = bench
  match move {
    :swing_shard => player.hold_turned(2, -100)
    :swing_piece => player.hold_turned(0, 100)
    :pin_shard => player.carry(2, Pose { turn: wrapped(lead) })
  }

  player
}

test "whatever is held, solder is offered just when letting go and pressing J then makes some" {
  set_time_limit(10m)
  move = each(LastMove.swing_shard, LastMove.swing_piece, LastMove.pin_shard)
  (is_fit, count, has_copies) = (each(true, false), each(5, 6), each(true, false))
  player = holding(move, if is_fit { 0 } else { repeat_width(5) }, count, has_copies)
  (advice, is_lit) = offer(player)
  player.tab.pointer_up()
  player.tab.press("j")

  is_restored = player.tab.is_visible("Restored!")
  is_joined = not is_restored and player.saved().soldered.has(2)
  expect is_restored == (count == 5 and has_copies) and is_joined == (is_fit and not is_restored)
  expect is_lit == is_joined
  expect advice.ends_with("Let go to solder.") == is_joined
  expect (advice == let_go) == is_restored
}

test "a fitted piece that's held far off the turntable is still told that it can't leave the pin" {
  set_time_limit(3m)
  count = each(5, 6)
  player = holding(:swing_piece, 0, count, true)
  player.tab.press("escape")
  player.tab.pointer_up()
  player.hold_far_off(0, 100)
  expect offer(player) == (held_by_solder, count != 5)
  player.tab.pointer_up()
  expect player.tab.is_visible("Restored!") == (count == 5)
}

test "the advice says when Solder can be used, with copies on, two shards pinned or a hint up" {
  set_time_limit(3m)
  var player = sit_down()
  for index in [1, 0] { player.pin(index) }
  player.choose(5)
  player.turn_to(0, 8)
  expect player.advice() == "2 of 3 on the pin, and they fit. You can solder now."
  player.tab.press("h")
  expect player.advice().starts_with("The chalk cross")
    and player.advice().ends_with("You can solder now.")
  player.tab.press("j")
  expect not player.advice().contains("solder")

  // Why a shard won't come off matters more than a hint, until that's asked for again.
  player.tab.press("b")
  expect player.advice().starts_with("Soldered shards can’t leave the pin.")
  player.tab.press("h")
  expect player.advice().starts_with("The chalk cross")
}
