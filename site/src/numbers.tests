import test_tabs { css }
import ./player { sit_down }

with test_tabs

test "the tag and the certificate show the number, which goes up with each dig" {
  set_time_limit(2m)
  var player = sit_down()
  expect player.tab.is_visible("1957 Desert Star") and player.number() == "No. 1"
  player.restore()
  expect player.tab.texts(css(".certificate .serial")) == ["No. 1"]
  player.tab.click("Dig up another like it")
  expect player.number() == "No. 2"
}
