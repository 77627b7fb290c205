import test_tabs { open_blank_tab, wait }
import ./player { Player, sit_down }
import ./rules/find { Find }
import ./rules/point { Point }
import ./rules/pose { Pose }

with test_tabs

test "a reload keeps an unfinished bench, which can then be restored" {
  set_time_limit(2m)
  var player = sit_down()
  player.nearly_restore()
  before = player.sight()
  player.tab.reload()
  expect player.has_pinned(3) and player.has_chosen(5) and player.sight() == before
  expect player.tally() == "0 of 9 on the fence"

  player.swing(2, 1)
  expect player.tab.is_visible("Restored!")
  player.tab.reload()
  wait(1s)
  expect player.tally() == "1 of 9 on the fence" and player.tab.is_visible("1961 Daisy Deluxe")
}

type Move = pin | swing | slide_far | choose | cancel_drag | press(Text)

fn make(edit player: Player, move: Move) {
  match move {
    :pin => player.pin(1)
    :swing => player.swing(1, 1)
    :slide_far => player.slide(2, player.bench.pieces[2].pose.center + Point { x: 330.0 })
    :choose => player.choose(4)
    :cancel_drag => {
      pose = player.bench.pieces[0].pose
      player.carry(0, Pose { turn: pose.turn })
      player.tab.press("escape")
      player.tab.pointer_up()
      player.bench.set_pose(0, pose)
    }
    :press(key) => player.tab.press(key)
  }
}

// This window has room for a shard to lie beyond the edge of a desk.
fn in_wide_window(browser: Str) -> Player {
  tab = open_blank_tab(browser: browser)
  tab.resize(1280, 640)
  tab.set_reduced_motion(true)
  tab.visit("/")
  Player(tab, Find { model: :desert_star })
}

test "a page that's reloaded after every kind of move looks like one that never is" {
  set_time_limit(4m)
  var steady = in_wide_window("steady"), reloaded = in_wide_window("reloaded")

  // The keys act on the shard in hand, so they show whether that was kept.
  moves: List<Move> = [
    :pin, :swing, :slide_far, :choose, :cancel_drag, :press("up"), :press("s"), :press("right"),
    :press("b"), :press("m"), :press("f"),
  ]
  for move in moves {
    make(edit steady, move)
    make(edit reloaded, move)
    reloaded.tab.reload()
    expect (move, reloaded.sight()) == (move, steady.sight())
    expect reloaded.tab.screen() == steady.tab.screen()
  }
}
