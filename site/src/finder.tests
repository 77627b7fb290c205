// The box of Find by number.
import test_tabs { css }
import ./rules/pose { Pose }
import ./testing/player { Player, sit_down }

with test_tabs

const not_digits = "Type a number, using only the digits 0 to 9."
const out_of_range = "The numbers go from 1 to 65536."
const replaces_first = "Your unfinished bench, No. 1, will be replaced by any other number."

fn everything_saved(player: Player) -> List<(Text, Text?)> {
  player.tab.stored_keys(:local).sorted().map(key => (key, player.tab.stored(:local, key)))
}

test "the box stays open and says why it refuses, and none of its keys reach the bench" {
  set_time_limit(3m)
  var player = sit_down()
  for index in [1, 0] { player.pin(index) }
  player.choose(9)
  before = (everything_saved(player), player.sight())
  player.tab.click("Find by number")
  expect player.tab.is_visible(replaces_first)
  refusals: List<(Text, Text)> = [
    ("", not_digits), ("0", out_of_range), ("65537", out_of_range), ("-3", not_digits),
    ("2.5", not_digits), ("1e3", not_digits), ("forty", not_digits),
    ("1" + "0".repeat(30), out_of_range),
  ]
  for (typed, reason) in refusals {
    player.tab.type(css("#number"), typed)
    expect not player.tab.is_visible(css("#number-refusal"))
    player.tab.click("Dig it up")
    expect player.tab.texts(css("#number-refusal")) == [reason]
    expect player.tab.is_focused(css("#number"))
  }

  // The keys are tried in the field, on a button, and after a click on the box itself.
  for place in 0..3 {
    if place == 1 { player.tab.focus("Cancel") }
    if place == 2 { player.tab.click(css("dialog h2")) }
    for key in ["c", "m", "b", "left", "up", "right", "down", "down"] { player.tab.press(key) }
    expect everything_saved(player) == before.0
  }

  player.tab.press("escape")
  expect not player.tab.is_visible(css("dialog"))
  for _ in 0..2 {
    expect (everything_saved(player), player.sight()) == before
    expect player.number() == "No. 1" and player.has_pinned(2) and player.has_chosen(9)
    player.tab.reload()
  }
}

test "a number that digging passes over is refused, and no other find is given for it" {
  set_time_limit(2m)
  player = sit_down()
  player.tab.click("Daisy Deluxe, in pieces")
  player.tab.press("m")
  before = everything_saved(player)
  player.tab.click("Find by number")
  player.enter("508")
  expect player.tab.texts(css("#number-refusal"))
    == ["No. 508 broke in a way that makes an unfair puzzle, so it’s never dug up. Try another."]
  expect player.number() == "No. 1" and player.has_chosen(8) and everything_saved(player) == before
  player.enter("509")
  expect player.number() == "No. 509" and not player.tab.is_visible(css("dialog"))
}

test "Cancel and Escape drop a good number, and the keys then work again" {
  set_time_limit(2m)
  player = sit_down()
  player.tab.click("Find by number")
  player.tab.type(css("#number"), "40")
  if each(true, false) { player.tab.click("Cancel") } else { player.tab.press("escape") }
  expect player.number() == "No. 1" and everything_saved(player) == []
  player.tab.press("m")
  expect player.has_chosen(8)
  player.tab.click("Find by number")
  expect player.tab.value(css("#number")) == ""
}

test "on a restored cap, the box warns only of a dig, whose own number brings it back" {
  set_time_limit(3m)
  var player = sit_down(is_still: true)
  player.restore()
  player.tab.click("Find by number")
  expect player.tab.texts(css("dialog h2")) == ["Desert Star No. 1"]
  expect not player.tab.is_visible(css("#number-warning"))
  player.tab.click("Cancel")

  player.ask_for(40)
  player.pin(1)
  player.tab.click("Desert Star, restored")
  player.tab.click("Find by number")
  expect player.tab.texts(css("dialog h2")) == ["Desert Star No. 1"]
  expect player.tab.texts(css("#number-warning"))
    == ["Your unfinished bench, No. 40, will be replaced by any other number."]
  player.enter("40")
  expect player.number() == "No. 40" and player.has_pinned(1)
}

test "opening the box puts a held shard back" {
  set_time_limit(2m)
  var player = sit_down()
  player.carry(0, Pose { turn: player.bench.placements[0].pose.turn })
  expect player.has_pinned(1)
  player.tab.press_in("Find by number", "enter")
  player.tab.pointer_up()
  player.tab.click("Cancel")
  expect player.has_pinned(0)
  player.pin(1)
  expect player.has_pinned(1)
}

test "wherever Tab takes the focus, no key reaches the bench" {
  set_time_limit(2m)
  player = sit_down()
  player.tab.click("Find by number")
  for _ in 0..5 {
    for key in ["tab", "m"] { player.tab.press(key) }
  }

  expect player.has_chosen(7) and everything_saved(player) == []
}
