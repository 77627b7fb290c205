// Each find's number, and what asking for one lays out.
import test_tabs { css, wait }
import ./rules/catalog { Model }
import ./rules/find { Find }
import ./testing/player { Player, sit_down }
import ./testing/saves { fence_key }

with test_tabs

fn is_restored_as(player: Player, number: Int, count: Int) -> Bool {
  player.tab.texts(css(".certificate .serial")) == ["No. {number}"]
    and player.tab.is_visible("It repeats {count} times. The gold seams mark your three shards.")
}

test "the tag and the certificate show the number, which goes up with each dig" {
  set_time_limit(2m)
  var player = sit_down()
  expect player.tab.is_visible("1957 Desert Star") and player.number() == "No. 1"
  player.restore()
  expect player.tab.texts(css(".certificate .serial")) == ["No. 1"]
  player.tab.click("Dig up another like it")
  expect player.number() == "No. 2"
}

test "a find that's asked for is saved, restored and hung like any dig" {
  set_time_limit(3m)
  var player = sit_down(is_still: true)
  player.ask_for(40)
  for _ in 0..2 {
    expect player.number() == "No. 40" and player.has_pinned(0)
    expect player.tab.is_disabled("Unsolder") and player.has_copies() and player.has_chosen(7)
    player.tab.reload()
    wait(500ms)
  }

  player.pin_all()
  expect player.gauges() == ["99%", "27%"]
  player.finish()
  expect is_restored_as(player, 40, 9) and player.tally() == "1 of 9 on the fence"
  player.tab.click("Dig up another like it")
  expect player.number() == "No. 41"
}

test "zeros and spaces are ignored, and digging goes on from the last number to the first" {
  set_time_limit(3m)
  (model, typed, number, count, next) = each(
    (Model.daisy, " 01234 ", 1234, 4, "No. 1235"),
    (Model.cyclone, "65536", 65536, 10, "No. 1"),
  )
  var asker = sit_down(is_still: true)
  asker.open_nail(model)
  asker.tab.click("Find by number")
  asker.enter(typed)
  var player = Player(asker.tab, find: Find.numbered(model, number))
  expect player.number() == "No. {number}"
  player.restore()
  expect is_restored_as(player, number, count)
  player.tab.click("Dig up another like it")
  expect player.number() == next and player.has_pinned(0)
}

test "the unfinished bench's own number keeps it, and any other replaces it" {
  set_time_limit(3m)
  var player = sit_down(is_still: true)
  player.pin_all()
  player.tab.click("Copies")
  player.turn_to(0, 8)
  player.tab.click("Solder")
  before = (player.saved(), player.sight())
  player.tab.click("Find by number")
  player.enter("1")
  expect not player.tab.is_visible(css("dialog")) and (player.saved(), player.sight()) == before
  expect player.has_pinned(3) and not player.has_copies() and player.tab.is_enabled("Unsolder")

  for number in [2, 1] {
    player.ask_for(number)
    expect player.number() == "No. {number}"
    expect player.has_copies() and player.tab.is_disabled("Unsolder")
  }
}

test "a hung cap's number is laid out afresh, and the cap and the other benches stay" {
  set_time_limit(3m)
  var daisy = sit_down(is_still: true)
  daisy.open_nail(:daisy)
  daisy.pin(1)
  daisy.tab.click("Desert Star, in pieces")
  var player = Player(daisy.tab)
  player.restore()
  before = (player.tab.stored(:local, fence_key), daisy.saved())
  player.ask_for(1)
  expect not player.tab.is_visible("Restored!") and player.tally() == "1 of 9 on the fence"
  shards = player.sight()

  player.tab.click("Desert Star, restored")
  expect is_restored_as(player, 1, 5)
  player.tab.click("Back to the dig")
  expect player.number() == "No. 1" and player.has_pinned(0) and player.sight() == shards
  expect (player.tab.stored(:local, fence_key), daisy.saved()) == before
  player.tab.click("Daisy Deluxe, in pieces")
  expect player.has_pinned(1)
}

test "the instructions tell of the numbers" {
  set_time_limit(2m)
  tab = sit_down().tab
  tab.click("How to play")
  expect tab.has_text(css("dialog"), "so use Find by number to try one again")
}

test "a find that repeats 7 times starts at 5, with its copies on and no shard pinned" {
  set_time_limit(2m)
  var player = sit_down()
  player.ask_for(65536)
  expect player.has_chosen(5) and player.has_copies() and player.has_pinned(0)
}
