// Full storage: the benches and caps that couldn't be saved, in one tab and in several.
import json
import random
import test_tabs { BrowserTab, css, wait }
import ./rules/bench { Bench }
import ./rules/catalog { Model }
import ./rules/draft { Draft }
import ./rules/find { Find }
import ./rules/room { desk }
import ./testing/player { Player, sit_down }
import ./testing/samples { solved, star }
import ./testing/saves {
  bench_key, bench_text, daisy_entry, fence_key, fence_of, saved_fence, star_entry, unread_key,
  unreadable_entry,
}
import ./testing/tabs { hung_caps, open_page }
import ./testing/words { damage_notice }

with test_tabs

const apology = "couldn't be saved"

test "with storage full, play goes on, and a reload finds what was saved before" {
  set_time_limit(2m)
  var player = sit_down(is_still: true)
  player.pin(1)
  player.tab.set_storage_full(true)
  for index in [0, 2] { player.pin(index) }
  player.tab.click("Jetstream, in pieces")
  player.tab.store(:local, bench_key(:daisy), "another tab's save")
  player.tab.click("Desert Star, in pieces")
  expect player.has_pinned(3)

  player.finish()
  expect player.tally() == "1 of 9 on the fence" and player.tab.is_visible("Dig up another like it")
  player.tab.reload()
  expect player.tab.is_visible("1957 Desert Star") and player.has_pinned(1)
}

test "with storage full, a find that's asked for is kept until the page is closed" {
  set_time_limit(2m)
  var player = sit_down(is_still: true)
  player.pin(1)
  player.tab.set_storage_full(true)
  player.ask_for(40)
  for target in ["Jetstream, in pieces", "Desert Star, in pieces"] { player.tab.click(target) }
  expect player.number() == "No. 40"
}

test "with no room to copy a damaged save, it isn't written over, and the caps hang all the same" {
  set_time_limit(2m)
  save = fence_of([daisy_entry, unreadable_entry, unreadable_entry, unreadable_entry])
  var player = Player(open_page(fence: save, is_still: true))
  player.tab.set_storage_full(true)
  player.restore()
  player.tab.click("Next find")
  var next = Player(player.tab, find: Find { model: :crosstown })
  next.restore()
  expect hung_caps(player.tab) == ["Desert Star", "Daisy Deluxe", "Crosstown Spinner"]
  expect player.tab.stored(:local, fence_key) == save
}

fn restore_first(edit player: Player, model: Model) {
  player.open_nail(model)
  player.restore()
}

fn reload(player: Player) {
  player.tab.reload()
  wait(1s)
}

fn number_on_nail(player: Player, model: Model) -> Text {
  player.tab.click("{model.title}, restored")
  player.number()
}

test "a tab that couldn't save a cap shows and keeps another tab's, and saves its own with its next" {
  set_time_limit(3m)
  var first = sit_down(is_still: true)
  first.pin_all()
  first.tab.set_storage_full(true)
  first.finish()
  expect first.tab.has_text(css("body"), apology)
  first.tab.set_storage_full(false)

  var second = sit_down(is_still: true)
  restore_first(edit second, :daisy)
  expect first.tab.is_visible("Daisy Deluxe, restored") and first.tally() == "2 of 9 on the fence"
  restore_first(edit first, :crosstown)
  for player in [first, second] {
    expect player.tally() == "3 of 9 on the fence"
    reload(player)
    expect player.tally() == "3 of 9 on the fence"
  }

  // The bench that stood in for the unsaved cap has gone.
  expect number_on_nail(first, :desert_star) == "No. 1"
  expect first.tab.is_visible("Dig up another like it")
}

test "an unsaved cap gives up its nail to a later one from another tab" {
  set_time_limit(3m)
  var first = sit_down(is_still: true), second = sit_down(is_still: true)
  first.tab.set_storage_full(true)
  first.restore()
  first.tab.set_storage_full(false)
  second.ask_for(40)
  expect second.bench.find.story().count == 9
  second.restore()
  restore_first(edit first, :crosstown)
  reload(first)
  expect first.tally() == "2 of 9 on the fence" and number_on_nail(first, :desert_star) == "No. 40"
}

test "an unsaved cap takes the nail from an earlier one, once it can be saved" {
  set_time_limit(3m)
  var player = sit_down(is_still: true)
  player.restore()
  player.tab.set_storage_full(true)
  player.ask_for(40)
  player.restore()
  expect player.tab.has_text(css("body"), apology)
  player.tab.set_storage_full(false)
  restore_first(edit player, :daisy)
  reload(player)
  expect player.tally() == "2 of 9 on the fence"
    and number_on_nail(player, :desert_star) == "No. 40"
}

// Leaves a bench on the shelf that needs only its count, and then chooses that.
fn restore_quickly(tab: BrowserTab, find: Find) {
  draft = Draft { ..Draft(solved(find), desk), has_copies: false }
  tab.store(:local, bench_key(find.model), json.encode(draft))
  for target in [css("#nail-{find.model.name}"), "Find by number"] { tab.click(target) }
  tab.type(css("#number"), "{find.number()}")
  tab.press("enter")
  tab.click("{draft.count} repeats")
  wait(100ms)
  expect tab.is_visible("Restored!")
}

fn saved_caps(tab: BrowserTab) -> List<Find> {
  saved_fence(tab).trophies.map(it => it.find).sorted_by(find => Int(find.model))
}

test "of two unsaved caps for one nail, the later stays, whichever is saved first" {
  set_time_limit(3m)
  tabs = [open_page(is_still: true), open_page(is_still: true)]
  for index, tab in tabs {
    tab.set_storage_full(true)
    restore_quickly(tab, Find.numbered(:desert_star, index + 1))
    tab.set_storage_full(false)
  }

  first = each(0, 1)
  restore_quickly(tabs[first], Find { model: :daisy })
  restore_quickly(tabs[1 - first], Find { model: :crosstown })
  expect saved_caps(tabs[0])
    == [Find.numbered(:desert_star, 2), Find { model: :daisy }, Find { model: :crosstown }]
}

test "a late save leaves alone the work that another tab has since put on that model's bench" {
  set_time_limit(3m)
  tab = open_page(is_still: true)
  tab.set_storage_full(true)
  restore_quickly(tab, star)
  tab.set_storage_full(false)
  work = each(bench_text(Bench(Find.numbered(:desert_star, 40), desk)), "a later version's bench")
  tab.store(:local, bench_key(:desert_star), work, is_heard: each(true, false))
  restore_quickly(tab, Find { model: :daisy })
  expect saved_caps(tab).size == 2 and tab.stored(:local, bench_key(:desert_star)) == work
}

test "a late save leaves alone this tab's own dig of that model, though it couldn't be saved" {
  set_time_limit(3m)
  tab = open_page(is_still: true)
  tab.set_storage_full(true)
  restore_quickly(tab, star)
  tab.click("Dig up another like it")
  tab.set_storage_full(false)
  restore_quickly(tab, Find { model: :daisy })
  for target in ["Desert Star, restored", "Back to the dig"] { tab.click(target) }
  expect saved_caps(tab).size == 2 and tab.texts(css(".tag .serial")) == ["No. 2"]
}

test "after a failed save, a damaged one is still noticed, salvaged and copied" {
  set_time_limit(3m)
  tab = open_page(is_still: true)
  tab.set_storage_full(true)
  restore_quickly(tab, star)
  tab.set_storage_full(false)
  damaged = `{"trophies":[` + daisy_entry + `,{"fi`
  is_heard = each(true, false)
  tab.store(:local, fence_key, damaged, is_heard: is_heard)
  expect tab.is_visible(damage_notice) == is_heard

  // Nothing is written until the next cap.
  tab.hide()
  tab.show()
  wait(1m)
  expect tab.stored(:local, fence_key) == damaged
  restore_quickly(tab, Find { model: :crosstown })
  expect saved_caps(tab).map(find => find.model) == [:desert_star, :daisy, :crosstown]
  expect tab.stored(:local, unread_key) == damaged
}

test "an unsaved cap takes the nail from one that was hung when the clock was years fast" {
  set_time_limit(3m)
  tab = open_page(is_still: true)
  postdated = star_entry.replace("]}", `],"hung_at":"2099-01-01T00:00:00Z"}`)
  tab.store(:local, fence_key, fence_of([postdated]))
  later = Find.numbered(:desert_star, 40)
  tab.set_storage_full(true)
  restore_quickly(tab, later)
  tab.set_storage_full(false)
  restore_quickly(tab, Find { model: :daisy })
  expect saved_caps(tab) == [later, Find { model: :daisy }]
}

// A cap that has passed, and the tab that has it if it hasn't been saved.
data Passed { find: Find, only_in: Int? }

fn last_of_each_model(passed: [Passed], tab: Int?) -> List<Find> {
  known = passed.filter(it => it.only_in is none or it.only_in == tab)
  Model.all.filter_map(model => known.last_where(it => it.find.model == model)?.find)
}

test "whichever saves fail, the save and each tab have the last cap of each model that they can" {
  set_time_limit(6m)
  var rng = random.new(each(1, 4))
  tabs = [open_page(is_still: true), open_page(is_still: true)]
  var passed = List<Passed>()
  for step in 0..12 {
    at = rng.below(2)
    if rng.below(6) == 0 {
      tabs[at].reload()
      wait(100ms)
      passed.retain(it => it.only_in != at)
    } else {
      find = Find.numbered(Model.all[rng.below(3)], step + 1)
      is_full = rng.below(2) == 0
      tabs[at].set_storage_full(is_full)
      restore_quickly(tabs[at], find)
      tabs[at].set_storage_full(false)
      passed.push(Passed { find, only_in: at })
      for edit cap in passed {
        if not is_full and cap.only_in == at { cap.only_in = none }
      }
    }

    expect (step, saved_caps(tabs[at])) == (step, last_of_each_model(passed, none))
    for index, tab in tabs {
      titles = last_of_each_model(passed, index).map(find => "{find.model.title}")
      expect (step, hung_caps(tab)) == (step, titles)
    }
  }

  for index, tab in tabs {
    for find in last_of_each_model(passed, index) {
      tab.click("{find.model.title}, restored")
      expect tab.texts(css(".tag .serial")) == ["No. {find.number()}"]
    }
  }
}
