import test_tabs { wait }
import ./player { sit_down }

with test_tabs

test "a reload keeps an unfinished bench, which can then be restored" {
  set_time_limit(2m)
  var player = sit_down()
  player.nearly_restore()
  before = player.sight()
  player.tab.reload()
  expect player.has_pinned(3) and player.has_chosen(5) and player.sight() == before
  expect player.tally() == "0 of 9 on the fence"

  player.swing(2, 1)
  expect player.tab.is_visible("Restored!")
  player.tab.reload()
  wait(1s)
  expect player.tally() == "1 of 9 on the fence" and player.tab.is_visible("1961 Daisy Deluxe")
}
