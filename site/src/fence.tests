// What the nails and the tally show as caps are hung.
import test_tabs { css, wait }
import ./rules/find { Find }
import ./testing/player { Player, sit_down }
import ./testing/saves { saved_fence }
import ./testing/tabs { at_hung_star }

with test_tabs

test "a restored cap hangs on the fence as it lay, and is still there after a reload" {
  set_time_limit(2m)
  var player = sit_down()
  expect player.tally() == "0 of 9 on the fence"
  player.restore()
  expect player.tally() == "1 of 9 on the fence"

  player.tab.reload()
  wait(1s)
  expect player.tally() == "1 of 9 on the fence" and player.tab.is_visible("Desert Star, restored")
  expect player.tab.attribute("Daisy Deluxe, in pieces", "aria-current") == "true"
  for tenth in 0..10 {
    color = player.color_of_hung_star(player.bench.placements[1].pose.turn + tenth * 252)
    expect (color.r > 2 * color.g) == (tenth % 2 == 1)
  }
}

test "a cap is kept even if the player moves on before it has flown to the fence" {
  set_time_limit(2m)
  var player = sit_down()
  player.nearly_restore()
  player.swing(2, 1)
  player.tab.click("Next find")
  wait(200ms)
  expect player.tally() == "1 of 9 on the fence" and player.has_pinned(0)
}

test "the fence keeps its cap while the replacement is filled in" {
  set_time_limit(2m)
  tab = at_hung_star(1)
  tab.set_reduced_motion(false)
  tab.click("Dig up another like it")
  var player = Player(tab, find: Find.numbered(:desert_star, 2))
  player.nearly_restore()
  player.swing(2, 1)
  wait(1s)
  expect player.tab.is_visible("Restored!") and player.tally() == "1 of 9 on the fence"
}

test "whatever follows a dig's restoration, its nail shows the old cap and then the new one" {
  set_time_limit(3m)
  next = each("", "Next find", "Dig up another like it")
  tab = at_hung_star(1)
  tab.click("Dig up another like it")
  var player = Player(tab, find: Find.numbered(:desert_star, 2))
  player.nearly_restore()
  player.tab.set_reduced_motion(false)
  player.swing(2, 1)
  expect saved_fence(player.tab).get(:desert_star)?.find == player.bench.find

  // It lands when its flight ends, or when the player moves on.
  var has_flown = false, has_landed = false
  for step in 0..60 {
    is_flying = player.tab.is_visible(css(".flying"))
    has_landed = has_landed or (has_flown and not is_flying)
    has_flown = has_flown or is_flying
    expect player.tally() == "1 of 9 on the fence" and player.has_red_star() != has_landed
    if has_landed { break }
    wait(200ms)
    if step == 3 and next != "" {
      player.tab.click(next)
      has_landed = true
    }
  }

  expect has_landed
}
