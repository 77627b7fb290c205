// Caps that couldn't be saved, in one tab and in several.
import test_tabs { css, wait }
import ./player { Player, all_pinned, sit_down }
import ./rules/bench { Bench }
import ./rules/catalog { Model }
import ./rules/find { Find }

with test_tabs

const apology = "couldn't be saved"

fn new_tab() -> Player {
  player = sit_down()
  player.tab.set_reduced_motion(true)
  player
}

fn restore_first(edit player: Player, model: Model) {
  player.tab.click(css("#nail-{model.name}"))
  player.bench = Bench(Find { model }, player.room)
  player.restore()
}

fn reload(player: Player) {
  player.tab.reload()
  wait(1s)
}

fn number_on_nail(player: Player, model: Model) -> Text {
  player.tab.click("{model.title}, restored")
  player.number()
}

test "a tab that couldn't save a cap shows and keeps another tab's, and saves its own with its next" {
  set_time_limit(3m)
  var first = all_pinned()
  first.tab.set_storage_full(true)
  first.finish()
  expect first.tab.has_text(css("body"), apology)
  first.tab.set_storage_full(false)

  var second = new_tab()
  restore_first(edit second, :daisy)
  expect first.tab.is_visible("Daisy Deluxe, restored") and first.tally() == "2 of 9 on the fence"
  restore_first(edit first, :crosstown)
  for player in [first, second] {
    expect player.tally() == "3 of 9 on the fence"
    reload(player)
    expect player.tally() == "3 of 9 on the fence"
  }

  // The bench that stood in for the unsaved cap has gone.
  expect number_on_nail(first, :desert_star) == "No. 1"
  expect first.tab.is_visible("Dig up another like it")
}

test "an unsaved cap gives up its nail to a later one from another tab" {
  set_time_limit(3m)
  var first = new_tab(), second = new_tab()
  first.tab.set_storage_full(true)
  first.restore()
  first.tab.set_storage_full(false)
  second.ask_for(40)
  expect second.bench.find.story().count == 9
  second.restore()
  restore_first(edit first, :crosstown)
  reload(first)
  expect first.tally() == "2 of 9 on the fence" and number_on_nail(first, :desert_star) == "No. 40"
}

test "an unsaved cap takes the nail from an earlier one, once it can be saved" {
  set_time_limit(3m)
  var player = new_tab()
  player.restore()
  player.tab.set_storage_full(true)
  player.ask_for(40)
  player.restore()
  expect player.tab.has_text(css("body"), apology)
  player.tab.set_storage_full(false)
  restore_first(edit player, :daisy)
  reload(player)
  expect player.tally() == "2 of 9 on the fence"
    and number_on_nail(player, :desert_star) == "No. 40"
}
