// What the tag and the certificate say.
import test_tabs { css, wait }
import ./testing/player { sit_down }
import ./testing/tabs { at_hung_star }

with test_tabs

test "the tag says where the shards were found, and what to do until a cap has been restored" {
  set_time_limit(3m)
  var player = sit_down(is_still: true)
  player.pin_all()
  player.solder_star()
  for count in [3, 7, 3] { player.choose(count) }
  player.tab.click("Unsolder")
  sentences = css(".tag > p")
  barstow = "Three shards, found in a dry wash east of Barstow."
  expect player.tab.texts(sentences) == [barstow, "Spin them back into a whole."]

  player.choose(5)
  wait(200ms)
  expect player.tab.is_visible("Restored!") and player.tab.texts(sentences) == [barstow]
  player.tab.click("Next find")
  expect player.tab.texts(sentences) == ["Three shards, found under a fruit stand near Fresno."]
  expect player.advice().starts_with("0 of 3 on the pin.")
}

test "a cap from the fence can be looked at, and Next find goes to the first empty nail" {
  set_time_limit(2m)
  tab = at_hung_star(2)
  expect tab.is_visible("It repeats 5 times. The gold seams mark your three shards.")
  tab.click("Next find")
  expect tab.is_visible("1955 Crosstown Spinner") and not tab.is_visible("Restored!")
}
