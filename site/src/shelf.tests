// Unfinished benches, across models and across tabs.
import test_tabs { wait }
import ./rules/bench { Bench }
import ./rules/find { Find }
import ./rules/room { desk }
import ./testing/player { Player, sit_down }
import ./testing/samples { solved, star }
import ./testing/saves { bench_key, bench_text, fence_key, fence_of, star_entry }
import ./testing/tabs { open_page }

with test_tabs

test "unfinished work waits while another cap is tried" {
  set_time_limit(2m)
  var player = sit_down()
  player.pin(1)
  player.choose(9)
  player.tab.click("Jetstream, in pieces")
  expect player.has_pinned(0)
  player.tab.click("Desert Star, in pieces")
  player.tab.click("Desert Star, in pieces")
  expect player.has_pinned(1) and player.has_chosen(9)
}

test "two tabs that work on different models keep both benches" {
  set_time_limit(2m)
  var first = sit_down()
  first.pin(1)
  var second = sit_down()
  second.open_nail(:jetstream)
  for index in [1, 0] { second.pin(index) }
  first.choose(9)
  first.tab.close()
  second.tab.close()

  player = sit_down()
  expect player.tab.is_visible("1957 Desert Star") and player.has_pinned(1) and player.has_chosen(9)
  player.tab.click("Jetstream, in pieces")
  expect player.has_pinned(2)
}

test "on the same model the later move wins, and resizing or leaving a bench isn't a move" {
  set_time_limit(2m)
  var first = sit_down(), second = sit_down()
  first.pin(1)
  second.choose(9)
  first.tab.resize(900, 700)
  first.tab.click("Jetstream, in pieces")
  first.tab.click("Desert Star, in pieces")
  expect first.has_pinned(0) and first.has_chosen(9)
}

test "a cap on show in one tab leaves alone the dig that another starts, and the cap that it hangs" {
  set_time_limit(3m)
  var first = sit_down(is_still: true)
  first.restore()
  tab = open_page()
  tab.click("Desert Star, restored")
  tab.click("Dig up another like it")
  first.tab.resize(900, 700)
  wait(500ms)
  expect first.tab.is_visible("Back to the dig")

  var second = Player(tab, find: Find.numbered(:desert_star, 2))
  second.restore()
  first.tab.resize(1000, 700)
  wait(500ms)
  expect first.has_chosen(5) and not first.has_red_star()
  first.tab.click("Desert Star, restored")
  expect first.has_chosen(3) and first.tab.is_visible("Dig up another like it")
}

test "the box warns of another tab's later bench, and either tab's number keeps its work" {
  set_time_limit(3m)
  var first = sit_down()
  first.pin(1)
  var second = sit_down()
  first.tab.click("Find by number")
  second.ask_for(40)
  second.choose(4)
  wait(100ms)
  expect first.tab.is_visible(
    "Your unfinished bench, No. 40, will be replaced by any other number."
  )

  (number, pinned, count) = each((1, 1, 7), (40, 0, 4))
  first.enter("{number}")
  for _ in 0..2 {
    expect first.number() == "No. {number}" and first.has_pinned(pinned) and first.has_chosen(count)
    first.tab.reload()
  }
}

test "a saved bench that's damaged, or of a find that's passed over, is dropped alone" {
  set_time_limit(3m)
  var jet = Bench(Find { model: :jetstream }, desk)
  jet.count = 4

  // Each of these would pass if it were kept.
  daisy = bench_text(solved(Find { model: :daisy }))
  dropped = each(
    daisy.first_bytes(daisy.size - 1),
    bench_text(solved(star)),
    bench_text(solved(Find.numbered(:daisy, 508))),
  )
  stored: List<(Text, Text)> = [
    (bench_key(:daisy), dropped),
    (bench_key(:jetstream), bench_text(jet)),
    (on_show_key, "daisy"),
  ]
  player = Player(open_page(stored: stored, is_still: true), find: Find { model: :daisy })
  expect player.tab.is_visible("1961 Daisy Deluxe") and player.has_pinned(0)
  expect player.tally() == "0 of 9 on the fence" and player.tab.stored(:local, fence_key) is none
  player.tab.click("Jetstream, in pieces")
  expect player.has_chosen(4)
}

test "a saved dig that passes is hung as the page opens, and the old cap stays until it lands" {
  set_time_limit(2m)
  stored: List<(Text, Text)> = [
    (bench_key(:desert_star), bench_text(solved(Find.numbered(:desert_star, 2)))),
    (on_show_key, "desert_star"),
  ]
  player = Player(open_page(fence: fence_of([star_entry]), stored: stored))
  expect player.tally() == "1 of 9 on the fence" and player.has_red_star()
  wait(2500ms)
  expect player.tally() == "1 of 9 on the fence" and not player.has_red_star()
  expect player.tab.stored_keys(:local) == [fence_key]
}
