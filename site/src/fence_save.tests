// A saved fence that's damaged.
import test_tabs { css, wait }
import ./testing/player { Player }
import ./testing/saves {
  daisy_entry, fence_key, fence_of, jetstream_entry, star_entry, unread_key, unreadable_entry,
}
import ./testing/tabs { hung_caps, open_page }
import ./testing/words { damage_notice }

with test_tabs

test "a good cap hangs beside an unreadable one, and stays when the next is hung" {
  set_time_limit(2m)
  save = fence_of([daisy_entry, unreadable_entry])
  var player = Player(open_page(fence: save, is_still: true))
  expect player.tally() == "1 of 9 on the fence" and player.tab.is_visible("Daisy Deluxe, restored")
  expect player.tab.is_visible(damage_notice)
  expect player.tab.is_visible("1957 Desert Star") and player.has_pinned(0)

  player.restore()
  player.tab.reload()
  wait(1s)
  expect player.tally() == "2 of 9 on the fence" and not player.tab.is_visible(damage_notice)
  expect player.tab.stored(:local, unread_key) == save
}

test "however an entry is damaged, and wherever it is, the others hang and the player is told" {
  set_time_limit(6m)
  place = each(0..3)
  tab = open_page(fence: fence_of([daisy_entry, jetstream_entry]), is_still: true)
  expect hung_caps(tab) == ["Daisy Deluxe", "Jetstream"] and not tab.is_visible(damage_notice)

  for damaged in [
    unreadable_entry,
    star_entry.replace("desert_star", "moon_disc"),
    star_entry.replace("[0,0,0]", "[0,0]"),
    star_entry.replace(`"count":5,`, ""),
    star_entry.replace("5", "5x"),
    star_entry.first_bytes(20),
    unreadable_entry + "}",
    daisy_entry.replace("6", `"6"`),
    "null",
  ] {
    var entries: List<Text> = [daisy_entry, jetstream_entry]
    entries.insert(place, damaged)
    tab.store(:local, fence_key, fence_of(entries))
    tab.reload()
    wait(100ms)
    expect (damaged, hung_caps(tab)) == (damaged, ["Daisy Deluxe", "Jetstream"])
    expect tab.is_visible(damage_notice)
  }
}

test "when none of the save can be read, a notice that hides no control says so until dismissed" {
  set_time_limit(2m)
  tab = open_page(fence: "not a save", is_still: true)
  expect hung_caps(tab) == [] and tab.is_visible(damage_notice)
  for (width, height) in [(320, 568), (667, 320), (1280, 800)] {
    tab.resize(width, height)
    paper = tab.bounding_box(css(".notice"))
    controls = tab.bounding_boxes(css(".nails button, #stage, .dashboard button"))
    expect controls.size == 25 and not controls.any(box => box.overlaps(paper))
    expect not tab.overflows_horizontally(css("html"))
  }

  tab.click("Dismiss")
  expect not tab.is_visible(damage_notice) and tab.stored(:local, fence_key) == "not a save"
}

test "damage that comes while the page is open costs no more, even if the page misses it" {
  set_time_limit(2m)
  var player = Player(open_page(fence: fence_of([daisy_entry]), is_still: true))
  player.nearly_restore()
  save = fence_of([daisy_entry.replace("6", "60"), jetstream_entry])
  is_heard = each(true, false)
  player.tab.store(:local, fence_key, save, is_heard: is_heard)
  expect player.tab.is_visible(damage_notice) == is_heard
  if is_heard { player.tab.click("Dismiss") }
  player.swing(2, 1)
  wait(1s)
  expect hung_caps(player.tab) == ["Desert Star", "Daisy Deluxe", "Jetstream"]
  expect player.tab.stored(:local, unread_key) == save
}

test "a huge damaged save, long or deeply nested, doesn't hold the page up" {
  set_time_limit(2m)
  junk = each(
    (daisy_entry + ",").repeat(40_000) + unreadable_entry,
    `{"é":`.repeat(300_000) + "}".repeat(300_000),
  )
  tab = open_page(fence: fence_of([junk, daisy_entry]), is_still: true)
  expect hung_caps(tab) == ["Daisy Deluxe"]
}
