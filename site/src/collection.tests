// Which of the saved caps count as hung.
import test_tabs { BrowserTab, wait }
import ./rules/find { Find }
import ./testing/samples { star }
import ./testing/saves { daisy_entry, earned, fence_key, fence_of, fence_with, star_entry }
import ./testing/tabs { hung_caps, open_page, tally_in }

with test_tabs

test "a saved cap is judged again, so an edited save hangs nothing" {
  set_time_limit(2m)
  (count, turn, hung) = each(("6", 420, 1), ("6", 1, 0), ("5", 0, 0), ("6.5", 0, 0), ("0", 0, 0))
  tab = open_page()
  entry = daisy_entry.replace("6", count).replace("0]", "{turn}]")
  tab.store(:local, fence_key, fence_of([entry]))
  wait(100ms)
  expect tally_in(tab) == "{hung} of 9 on the fence"
}

test "the fence isn't called full while a saved cap doesn't pass" {
  set_time_limit(2m)
  var trophies = Model.all.map(model => earned(Find { model }))
  trophies[2].turns[2] = 9
  tab = open_page(fence: fence_with(trophies), is_still: true)
  expect tally_in(tab) == "8 of 9 on the fence"
  expect not tab.is_visible("The fence is full, and the collector thanks you kindly.")
  tab.click("Next find")
  expect tab.is_visible("1955 Crosstown Spinner")
}

// What's on show at the Daisy Deluxe, and then at the next find.
fn tour(tab: BrowserTab) -> List<Text> {
  var screens = List<Text>()
  for target in ["Daisy Deluxe, restored", "Next find"] {
    tab.click(target)
    wait(500ms)
    screens.push(tab.screen())
  }

  screens
}

test "a saved cap that doesn't pass counts for no more than one that was never saved" {
  set_time_limit(3m)
  (hung, spoiled) = each(
    (2, Trophy { ..earned(Find { model: :crosstown }), turns: [1, 0, 0] }),
    (4, Trophy { ..earned(star), count: 10 }),
    (9, Trophy { ..earned(star), find: Find.numbered(:desert_star, 2) }),
  )
  others = Model.all[..hung]
    .filter(model => model != spoiled.find.model)
    .map(model => earned(Find { model }))
  without = open_page(fence: fence_with(others), is_still: true)
  expected = tour(without)
  without.close()
  expect tour(open_page(fence: fence_with(others + [spoiled]), is_still: true)) == expected
}

test "an entry that doesn't pass doesn't hide a good one of the same model" {
  set_time_limit(2m)
  failing = star_entry.replace("[0,0,0]", "[0,0,9]")
  save = each(fence_of([failing, star_entry]), fence_of([star_entry, failing]))
  tab = open_page(fence: save, is_still: true)
  expect hung_caps(tab) == ["Desert Star"]
  tab.click("Desert Star, restored")
  expect tab.is_visible("Restored!")
}
