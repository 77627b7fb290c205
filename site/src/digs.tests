// Digging up another find of a model that's on the fence.
import test_tabs { wait }
import ./rules/bench { Bench }
import ./rules/find { Find }
import ./rules/grid
import ./rules/room { desk }
import ./testing/player { Player, sit_down }
import ./testing/samples { star }
import ./testing/saves { earned, fence_key, fence_with, saved_fence }
import ./testing/tabs { at_hung_star, open_page }

with test_tabs

// The Desert Star is hung, and its No. 2 is on the bench, with one shard pinned and 9 chosen.
fn digging() -> Player {
  var first = sit_down(is_still: true)
  first.restore()
  first.tab.click("Dig up another like it")
  var player = Player(first.tab, find: Find.numbered(:desert_star, 2))
  player.pin(1)
  player.choose(9)
  player
}

fn shows_red_cap(player: Player) -> Bool {
  wait(1s)
  color = player.color_at(grid.point_at(118.0, Bench(star, desk).placements[1].pose.turn + 252))
  color.r > 2 * color.g
    and player.tab.is_visible("It repeats 5 times. The gold seams mark your three shards.")
}

test "a nail opens its cap during a dig, and the certificate leads back to the dig" {
  set_time_limit(2m)
  var player = digging()
  before = player.sight()
  player.tab.click("Desert Star, restored")
  expect shows_red_cap(player) and not player.tab.is_visible("Dig up another like it")
  expect player.tab.is_visible("A restored dig takes this cap’s nail for good.")
  player.tab.click("Back to the dig")
  expect player.has_pinned(1) and player.has_chosen(9) and player.sight() == before
  player.tab.reload()
  expect player.has_pinned(1) and player.has_chosen(9) and player.sight() == before

  for index in [0, 2] { player.pin(index) }
  player.finish()
  expect player.tally() == "1 of 9 on the fence" and not player.has_red_star()
  expect player.tab.is_visible("Dig up another like it")
    and not player.tab.is_visible("Back to the dig")
}

test "with a full fence, another find takes its model's nail only once it's restored" {
  set_time_limit(2m)
  tab = at_hung_star(9)
  expect tab.is_visible("The fence is full, and the collector thanks you kindly.")
  before = tab.stored(:local, fence_key)
  tab.click("Dig up another like it")
  var player = Player(tab, find: Find.numbered(:desert_star, 2))
  expect player.has_pinned(0) and player.tab.stored(:local, fence_key) == before

  player.restore()
  expect saved_fence(player.tab).get(:desert_star)?.find == player.bench.find
    and player.tally() == "9 of 9 on the fence"
}

test "digging passes over a find that has two answers" {
  set_time_limit(2m)
  tab = open_page(fence: fence_with([earned(Find.numbered(:daisy, 507))]), is_still: true)
  tab.click("Daisy Deluxe, restored")
  tab.click("Dig up another like it")
  var player = Player(tab, find: Find.numbered(:daisy, 509))
  player.restore()
  expect saved_fence(player.tab).get(:daisy)?.find == player.bench.find
}
