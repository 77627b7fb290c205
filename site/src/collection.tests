import test_tabs { BrowserTab, css, open_blank_tab, wait }
import ./player { Player }
import ./rules/find { Find }

with test_tabs

const daisy = `{"find":{"model":"daisy"},"count":6,"turns":[0,0,0]}`
const jetstream = `{"find":{"model":"jetstream"},"count":8,"turns":[0,0,0]}`
const star = `{"find":{"model":"desert_star"},"count":5,"turns":[0,0,0]}`
const bad_star = `{"find":{"model":"desert_star"},"count":60,"turns":[0,0,0]}`
const notice = "Some saved caps couldn’t be read."

fn save_of(entries: [Text]) -> Text { `{"trophies":[` + entries.join(",") + "]}" }

fn loaded_with(save: Str) -> BrowserTab {
  tab = open_blank_tab()
  tab.set_reduced_motion(true)
  tab.store(:local, "hubcap-fence", save)
  tab.visit("/")
  wait(500ms)
  tab
}

test "a good cap hangs beside an unreadable one, and stays when the next is hung" {
  set_time_limit(2m)
  save = save_of([daisy, bad_star])
  var player = Player(loaded_with(save), Find { model: :desert_star })
  expect player.tally() == "1 of 9 on the fence" and player.tab.is_visible("Daisy Deluxe, restored")
  expect player.tab.is_visible(notice)
  expect player.tab.is_visible("1957 Desert Star") and player.has_pinned(0)

  player.restore()
  player.tab.reload()
  wait(1s)
  expect player.tally() == "2 of 9 on the fence" and not player.tab.is_visible(notice)
  expect player.tab.stored(:local, "hubcap-fence.unread") == save
}

fn hung_caps(tab: BrowserTab) -> List<Text> { tab.texts(css("button:has(.hung) small")) }

test "however an entry is damaged, and wherever it is, the others hang and the player is told" {
  set_time_limit(6m)
  place = each(0..3)
  tab = loaded_with(save_of([daisy, jetstream]))
  expect hung_caps(tab) == ["Daisy Deluxe", "Jetstream"] and not tab.is_visible(notice)

  for damaged in [
    bad_star,
    star.replace("desert_star", "moon_disc"),
    star.replace("[0,0,0]", "[0,0]"),
    star.replace(`"count":5,`, ""),
    star.replace("5", "5x"),
    star.first_bytes(20),
    bad_star + "}",
    daisy.replace("6", `"6"`),
    "null",
  ] {
    var entries: List<Text> = [daisy, jetstream]
    entries.insert(place, damaged)
    tab.store(:local, "hubcap-fence", save_of(entries))
    tab.reload()
    wait(100ms)
    expect (damaged, hung_caps(tab)) == (damaged, ["Daisy Deluxe", "Jetstream"])
    expect tab.is_visible(notice)
  }
}

test "an entry that doesn't pass doesn't hide a good one of the same model" {
  set_time_limit(2m)
  failing = star.replace("[0,0,0]", "[0,0,9]")
  tab = loaded_with(each(save_of([failing, star]), save_of([star, failing])))
  expect hung_caps(tab) == ["Desert Star"]
  tab.click("Desert Star, restored")
  expect tab.is_visible("Restored!")
}

test "when none of the save can be read, a notice that hides no control says so until dismissed" {
  set_time_limit(2m)
  tab = loaded_with("not a save")
  expect hung_caps(tab) == [] and tab.is_visible(notice)
  for (width, height) in [(320, 568), (667, 320), (1280, 800)] {
    tab.resize(width, height)
    paper = tab.bounding_box(css(".notice"))
    controls = tab.bounding_boxes(css(".nails button, #stage, .dashboard button"))
    expect controls.size == 25 and not controls.any(box => box.overlaps(paper))
    expect not tab.overflows_horizontally(css("html"))
  }

  tab.click("Dismiss")
  expect not tab.is_visible(notice) and tab.stored(:local, "hubcap-fence") == "not a save"
}

test "damage that comes while the page is open costs no more, even if the page misses it" {
  set_time_limit(2m)
  var player = Player(loaded_with(save_of([daisy])), Find { model: :desert_star })
  player.nearly_restore()
  save = save_of([daisy.replace("6", "60"), jetstream])
  is_heard = each(true, false)
  player.tab.store(:local, "hubcap-fence", save, is_heard: is_heard)
  expect player.tab.is_visible(notice) == is_heard
  if is_heard { player.tab.click("Dismiss") }
  player.swing(2, 1)
  wait(1s)
  expect hung_caps(player.tab) == ["Desert Star", "Daisy Deluxe", "Jetstream"]
  expect player.tab.stored(:local, "hubcap-fence.unread") == save
}

test "with no room to copy a damaged save, it isn't written over, and the caps hang all the same" {
  set_time_limit(2m)
  save = save_of([daisy, bad_star, bad_star, bad_star])
  var player = Player(loaded_with(save), Find { model: :desert_star })
  player.tab.set_storage_full(true)
  player.restore()
  player.tab.click("Next find")
  var next = Player(player.tab, Find { model: :crosstown })
  next.restore()
  expect hung_caps(player.tab) == ["Desert Star", "Daisy Deluxe", "Crosstown Spinner"]
  expect player.tab.stored(:local, "hubcap-fence") == save
}

test "a huge damaged save, long or deeply nested, doesn't hold the page up" {
  set_time_limit(2m)
  junk =
    each((daisy + ",").repeat(40_000) + bad_star, `{"é":`.repeat(300_000) + "}".repeat(300_000))
  expect hung_caps(loaded_with(save_of([junk, daisy]))) == ["Daisy Deluxe"]
}
