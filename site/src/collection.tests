import test_tabs { BrowserTab, open_blank_tab, wait }
import ./player { Player }
import ./rules/find { Find }

with test_tabs

const daisy = `{"find":{"model":"daisy"},"count":6,"turns":[0,0,0]}`
const bad_star = `{"find":{"model":"desert_star"},"count":60,"turns":[0,0,0]}`
const notice = "Some saved caps couldn’t be read."

fn save_of(entries: [Str]) -> Text { `{"trophies":[` + entries.join(",") + "]}" }

fn loaded_with(save: Str) -> BrowserTab {
  tab = open_blank_tab()
  tab.set_reduced_motion(true)
  tab.store(:local, "hubcap-fence", save)
  tab.visit("/")
  wait(500ms)
  tab
}

test "a good cap hangs beside an unreadable one, and stays when the next is hung" {
  set_time_limit(2m)
  save = save_of([daisy, bad_star])
  var player = Player(loaded_with(save), Find { model: :desert_star })
  expect player.tally() == "1 of 9 on the fence" and player.tab.is_visible("Daisy Deluxe, restored")
  expect player.tab.is_visible(notice)
  expect player.tab.is_visible("1957 Desert Star") and player.has_pinned(0)

  player.restore()
  player.tab.reload()
  wait(1s)
  expect player.tally() == "2 of 9 on the fence" and not player.tab.is_visible(notice)
  expect player.tab.stored(:local, "hubcap-fence.unread") == save
}
