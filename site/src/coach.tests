// The advice and the hints.
import test_tabs { css, wait }
import ./rules/grid { wrapped }
import ./rules/hint
import ./rules/pose { Pose }
import ./testing/player { sit_down }
import ./testing/words { let_go }

with test_tabs

test "a newcomer is shown one center, and each later hint has to be asked for" {
  set_time_limit(2m)
  var player = sit_down()
  expect player.advice().starts_with("The chalk cross")
    and player.color_at(player.bench.placements[1].pose.center).b == 255
  player.pin(1)
  expect player.advice().starts_with("1 of 3 on the pin.")
  for index in [0, 2] { player.pin(index) }
  expect player.advice().starts_with("Smears")

  for (count, words) in [
    (6, "This cap had fewer"),
    (4, "This cap had more"),
    (5, "That’s the right count."),
  ] {
    player.choose(count)
    expect player.advice().starts_with("Smears")
    player.tab.click("Hint")
    expect player.advice().starts_with(words)
  }

  // Shard 0 starts 315 ticks behind shard 1, so its nearest match is one repeat behind.
  target = Pose { turn: wrapped(player.bench.placements[1].pose.turn - 504) }
  colors = player.bench.placements[0].outline.corners[40..60].map(
    corner => player.color_at(target.place(corner))
  )
  expect colors.count(color => color.b > color.r + 50) >= 6
}

test "shards that agree at too low a count leave gaps, and don't pass" {
  set_time_limit(2m)
  var player = sit_down()
  player.pin_all()
  player.choose(3)
  for index in [0, 2] { player.swing(index, 0) }
  expect player.advice().starts_with("Nothing clashes, but there are gaps.")
    and player.gauges()[1] == "100%"
  player.choose(5)
  expect player.advice().starts_with("Every copy agrees")
}

test "the advice teaches pinning, copies off, fitting, soldering and counting" {
  set_time_limit(3m)
  var player = sit_down(is_still: true)
  player.pin_all()
  expect player.advice().contains("Switch the copies off")
  player.tab.press("c")
  expect player.advice().starts_with("Swing one shard over another")
  player.turn_to(0, 90)
  expect player.advice().starts_with("Smears are where shards clash.")
  player.turn_to(0, 8)
  expect player.advice() == "These shards fit. You can solder now."
  player.tab.press("j")
  expect player.advice().starts_with("Swing the last shard")
  player.turn_to(2, 8)
  expect player.advice() == "These shards fit. You can solder now."
  player.tab.press("j")
  expect player.advice() == "The shards are all one piece. Now choose how many repeats."
}

test "with everything right but the copies, only Hint tells, and says to switch them on" {
  set_time_limit(3m)
  var player = sit_down(is_still: true)
  player.pin_all()
  player.choose(5)
  player.tab.press("c")
  for index in [0, 2] { player.turn_to(index, 8) }
  player.tab.reload()
  expect player.advice().starts_with("These shards fit.")
    and player.tally() == "0 of 9 on the fence"
  player.tab.click("Hint")
  expect player.advice().starts_with("Switch the copies on")
  player.tab.click("Copies")
  expect player.advice().starts_with("Every copy agrees")
}

test "a false fit can be soldered but never passes, and the hints lead out of it" {
  set_time_limit(4m)
  var player = sit_down(is_still: true)
  player.open_nail(:basket)
  player.pin_all()
  player.tab.press("c")
  player.turn_to(2, 186)
  player.tab.click("Solder")
  expect player.lead(2) == 180 and player.saved().soldered == [1, 2]
  player.turn_to(0, 366)
  expect player.lead(0) == 360 and player.tab.is_disabled("Solder")
  player.turn_to(0, 6)
  player.tab.click("Solder")
  expect player.lead(0) == 0 and player.saved().soldered == [0, 1, 2]

  player.choose(7)
  expect player.gauges() == ["100%", "94%"] and player.tally() == "0 of 9 on the fence"
  player.tab.click("Hint")
  expect player.advice() == "That solder holds a false fit. Unsolder the shards."
  player.tab.click("Unsolder")
  player.tab.click("Hint")
  expect player.advice().starts_with("That’s the right count. Now swing")
  player.turn_to(2, hint.matching_turn(player.bench, 2) - player.bench.placements[1].pose.turn)
  wait(1s)
  expect player.tab.is_visible("Restored!") and player.tally() == "1 of 9 on the fence"
}

test "the advice keeps to a judgment during a drag, and says to let go only while that would pass" {
  set_time_limit(3m)
  var player = sit_down(is_still: true)
  player.pin_all()
  player.choose(5)
  player.swing(0, -1)
  right = wrapped(player.bench.placements[1].pose.turn + 504)
  player.carry(2, Pose { turn: wrapped(right + 60) })
  tab = player.tab
  for miss in [0, 40, 0, -40, 0] {
    player.bench.set_pose(2, Pose { turn: wrapped(right + miss) })
    always(
      () => tab.has_text(css(".advice"), "Smears") or tab.is_visible(let_go),
      () => {
        player.point_at(player.middle(2))
        expect miss == 0 or not tab.is_visible(let_go)
        expect (player.advice() == let_go) == (miss == 0)
      },
    )
  }

  tab.press("escape")
  expect not tab.is_visible(let_go) and player.advice().starts_with("Smears")
}

test "the advice on gaps and smears suggests a swing only while a shard is unsoldered" {
  set_time_limit(3m)
  var player = sit_down(is_still: true)
  player.pin_all()
  player.solder_star()
  player.choose(3)
  expect player.advice() == "Nothing clashes, but there are gaps. Try more repeats."
  player.choose(7)
  expect player.advice()
    == "Smears are where copies clash. Try another count. If none works, a fit was false, so unsolder."
  player.choose(3)
  player.tab.click("Unsolder")
  expect player.gauges() == ["83%", "100%"]
  expect player.advice()
    == "Nothing clashes, but there are gaps. Try more repeats, or swing a shard. You can solder now."
}
