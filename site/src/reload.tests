// What a reload brings back of an unfinished bench.
import test_tabs { wait }
import ./rules/find { Find }
import ./rules/point { Point }
import ./rules/pose { Pose }
import ./testing/player { Player, sit_down }
import ./testing/saves { bench_key }
import ./testing/tabs { open_page }

with test_tabs

test "a reload keeps an unfinished bench, which can then be restored" {
  set_time_limit(2m)
  var player = sit_down()
  player.nearly_restore()
  before = player.sight()
  player.tab.reload()
  expect player.has_pinned(3) and player.has_chosen(5) and player.sight() == before
  expect player.tally() == "0 of 9 on the fence"

  player.swing(2, 1)
  expect player.tab.is_visible("Restored!")
  player.tab.reload()
  wait(1s)
  expect player.tally() == "1 of 9 on the fence" and player.tab.is_visible("1961 Daisy Deluxe")
}

type Move = pin | swing | slide_far | choose | cancel_drag | press(Text)

fn make(edit player: Player, move: Move) {
  match move {
    :pin => player.pin(1)
    :swing => player.swing(1, 1)
    :slide_far => player.slide(2, player.bench.placements[2].pose.center + Point { x: 330.0 })
    :choose => player.choose(4)
    :cancel_drag => {
      pose = player.bench.placements[0].pose
      player.carry(0, Pose { turn: pose.turn })
      player.tab.press("escape")
      player.tab.pointer_up()
      player.bench.set_pose(0, pose)
    }
    :press(key) => player.tab.press(key)
  }
}

test "a page that's reloaded after every kind of move looks like one that never is" {
  set_time_limit(4m)

  // This window has room for a shard to lie beyond the edge of a desk.
  window = (1280, 640)
  var steady = Player(open_page(window: window, is_still: true, browser: "steady"))
  var reloaded = Player(open_page(window: window, is_still: true, browser: "reloaded"))

  // The keys act on the shard in hand, so they show whether that was kept.
  moves: List<Move> = [
    :pin, :swing, :slide_far, :choose, :cancel_drag, :press("up"), :press("s"), :press("right"),
    :press("b"), :press("m"), :press("f"),
  ]
  for move in moves {
    make(edit steady, move)
    make(edit reloaded, move)
    reloaded.tab.reload()
    expect (move, reloaded.sight()) == (move, steady.sight())
    expect reloaded.tab.screen() == steady.tab.screen()
  }
}

test "each model keeps its bench, and the last on show comes back fitted to a phone" {
  set_time_limit(2m)
  var earlier = sit_down()
  earlier.pin(1)
  earlier.choose(9)
  earlier.open_nail(:jetstream)
  for index in [1, 0] { earlier.pin(index) }
  earlier.choose(4)
  earlier.tab.close()

  var player = Player(open_page(window: (390, 800)), find: Find { model: :jetstream })
  expect player.tab.attribute("Jetstream, in pieces", "aria-current") == "true"
  expect player.has_pinned(2) and player.has_chosen(4)
  player.pin(2)
  expect player.has_pinned(3)
  player.tab.click("Desert Star, in pieces")
  expect player.has_pinned(1) and player.has_chosen(9)
}

test "a drag that's still held isn't saved, though a count that's chosen meanwhile is" {
  set_time_limit(2m)
  var player = sit_down(is_still: true)
  player.nearly_restore()

  // This takes the last shard in hand, so that the drag changes only where it lies.
  player.point_at(player.middle(2))
  player.tab.pointer_down()
  player.tab.pointer_up()
  before = player.sight()
  pose = player.bench.placements[2].pose
  player.carry(2, Pose { turn: player.bench.placements[1].pose.turn })
  if each(false, true) {
    for key in ["m", "f"] { player.tab.press(key) }
  }

  expect player.gauges() == ["100%", "100%"]
  player.tab.reload()
  player.bench.set_pose(2, pose)
  expect player.sight() == before and player.tally() == "0 of 9 on the fence"
}

test "a reload gives a newcomer no hint beyond the first" {
  set_time_limit(2m)
  var player = sit_down()
  player.pin_all()
  player.tab.reload()
  wait(1s)
  expect player.advice().starts_with("Smears")
}

// The page wrote this on a phone, before there was a switch or any solder.
const old_save = `{"find":{"model":"desert_star","edition":0},"count":9,"poses":[`
  + `{"center":{"x":0,"y":0},"turn":1485},{"center":{"x":0,"y":0},"turn":1800},`
  + `{"center":{"x":314.28091452098477,"y":361.7455059072379},"turn":2400}],"in_hand":0,`
  + `"room":{"low":{"x":-309.01349759942025,"y":-295.00000000000006},`
  + `"high":{"x":309.01349759942025,"y":525},"zoom":0.6310403963414634,"is_wide":false}}`

test "a save from before solder comes back with copies on, no solder, and its spare shard at home" {
  set_time_limit(2m)
  stored: List<(Text, Text)> = [(bench_key(:desert_star), old_save)]
  player = Player(open_page(stored: stored, window: each((1280, 800), (390, 800))))
  expect player.has_pinned(2) and player.has_chosen(9) and player.has_copies()
  expect player.tab.is_disabled("Unsolder")
  player.tab.press("s")
  expect player.saved().poses[2] == player.bench.placements[2].pose
}
