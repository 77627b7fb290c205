import test_tabs { BrowserTab, open_blank_tab, open_tab, wait }
import ./player { Player, sit_down }
import ./rules/bench { Bench }
import ./rules/find { Find }
import ./rules/room { desk }
import ./samples { solved }

with test_tabs

const star = Find { model: :desert_star }
const star_fence = `{"trophies":[{"find":{"model":"desert_star"},"count":5,"turns":[0,0,0]}]}`

fn text_of(bench: Bench) -> Text { json.encode(Draft(bench, desk)) }

fn loaded_with(stored: [(Text, Text)]) -> BrowserTab {
  tab = open_blank_tab()
  tab.set_reduced_motion(true)
  for (key, text) in stored { tab.store(:local, key, text) }
  tab.visit("/")
  tab
}

test "two tabs that work on different models keep both benches" {
  set_time_limit(2m)
  var first = sit_down()
  first.pin(1)
  tab = open_tab("/")
  tab.click("Jetstream, in pieces")
  var second = Player(tab, Find { model: :jetstream })
  for index in [1, 0] { second.pin(index) }
  first.choose(9)
  first.tab.close()
  second.tab.close()

  player = sit_down()
  expect player.tab.is_visible("1957 Desert Star") and player.has_pinned(1) and player.has_chosen(9)
  player.tab.click("Jetstream, in pieces")
  expect player.has_pinned(2)
}

test "on the same model the later move wins, and resizing or leaving a bench isn't a move" {
  set_time_limit(2m)
  var first = sit_down(), second = sit_down()
  first.pin(1)
  second.choose(9)
  first.tab.resize(900, 700)
  first.tab.click("Jetstream, in pieces")
  first.tab.click("Desert Star, in pieces")
  expect first.has_pinned(0) and first.has_chosen(9)
}

test "a cap on show in one tab leaves alone the dig that another starts, and the cap that it hangs" {
  set_time_limit(3m)
  var first = Player(loaded_with([]), star)
  first.restore()
  tab = open_tab("/")
  tab.click("Desert Star, restored")
  tab.click("Dig up another like it")
  first.tab.resize(900, 700)
  wait(500ms)
  expect first.tab.is_visible("Back to the dig")

  var second = Player(tab, Find.numbered(:desert_star, 2))
  second.restore()
  first.tab.resize(1000, 700)
  wait(500ms)
  expect first.has_chosen(5) and not first.has_red_star()
  first.tab.click("Desert Star, restored")
  expect first.has_chosen(3) and first.tab.is_visible("Dig up another like it")
}

test "the box warns of another tab's later bench, and either tab's number keeps its work" {
  set_time_limit(3m)
  var first = sit_down()
  first.pin(1)
  var second = sit_down()
  first.tab.click("Find by number")
  second.ask_for(40)
  second.choose(4)
  wait(100ms)
  expect first.tab.is_visible(
    "Your unfinished bench, No. 40, will be replaced by any other number."
  )

  (number, pinned, count) = each((1, 1, 7), (40, 0, 4))
  first.enter("{number}")
  for _ in 0..2 {
    expect first.number() == "No. {number}" and first.has_pinned(pinned) and first.has_chosen(count)
    first.tab.reload()
  }
}

test "with storage full, a find that's asked for is kept until the page is closed" {
  set_time_limit(2m)
  var player = Player(loaded_with([]), star)
  player.pin(1)
  player.tab.set_storage_full(true)
  player.ask_for(40)
  for target in ["Jetstream, in pieces", "Desert Star, in pieces"] { player.tab.click(target) }
  expect player.number() == "No. 40"
}

test "a saved bench that's damaged, or of a find that's passed over, is dropped alone" {
  set_time_limit(3m)
  var jet = Bench(Find { model: :jetstream }, desk)
  jet.count = 4

  // Each of these would pass if it were kept.
  daisy = text_of(solved(Find { model: :daisy }))
  dropped = each(
    daisy.first_bytes(daisy.size - 1),
    text_of(solved(star)),
    text_of(solved(Find.numbered(:daisy, 508))),
  )
  tab = loaded_with([
    (key_of(:daisy), dropped),
    (key_of(:jetstream), text_of(jet)),
    (on_show_key, "daisy"),
  ])
  player = Player(tab, Find { model: :daisy })
  expect player.tab.is_visible("1961 Daisy Deluxe") and player.has_pinned(0)
  expect player.tally() == "0 of 9 on the fence"
    and player.tab.stored(:local, "hubcap-fence") is none
  player.tab.click("Jetstream, in pieces")
  expect player.has_chosen(4)
}

test "a saved dig that passes is hung as the page opens, and the old cap stays until it lands" {
  set_time_limit(2m)
  tab = loaded_with([
    ("hubcap-fence", star_fence),
    (key_of(:desert_star), text_of(solved(Find.numbered(:desert_star, 2)))),
    (on_show_key, "desert_star"),
  ])
  tab.set_reduced_motion(false)
  player = Player(tab, star)
  expect player.tally() == "1 of 9 on the fence" and player.has_red_star()
  wait(3s)
  expect player.tally() == "1 of 9 on the fence" and not player.has_red_star()
  expect player.tab.stored_keys(:local) == ["hubcap-fence"]
}

test "with storage full, play goes on, and a reload finds what was saved before" {
  set_time_limit(2m)
  var player = Player(loaded_with([]), star)
  player.pin(1)
  player.tab.set_storage_full(true)
  for index in [0, 2] { player.pin(index) }
  player.tab.click("Jetstream, in pieces")
  player.tab.store(:local, key_of(:daisy), "another tab's save")
  player.tab.click("Desert Star, in pieces")
  expect player.has_pinned(3)

  player.finish()
  expect player.tally() == "1 of 9 on the fence" and player.tab.is_visible("Dig up another like it")
  player.tab.reload()
  expect player.tab.is_visible("1957 Desert Star") and player.has_pinned(1)
}
