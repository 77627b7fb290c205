import test_tabs { css, open_tab, wait }
import ./player { Player, sit_down }

with test_tabs

test "a restored cap hangs on the fence as it lay, and is still there after a reload" {
  set_time_limit(2m)
  var player = sit_down()
  expect player.tally() == "0 of 9 on the fence"
  player.restore()
  expect player.tally() == "1 of 9 on the fence"

  player.tab.reload()
  wait(1s)
  expect player.tally() == "1 of 9 on the fence" and player.tab.is_visible("Desert Star, restored")
  expect player.tab.attribute("Daisy Deluxe, in pieces", "aria-current") == "true"
  cap = css("#nail-desert_star canvas")
  half = player.tab.bounding_box(cap).width / 2.0
  for tenth in 0..10 {
    point = grid.point_at(half * 0.46, player.bench.pieces[1].pose.turn + tenth * 252)
    color = player.tab.color_at(cap, half + point.x, half + point.y)
    expect (color.r > 2 * color.g) == (tenth % 2 == 1)
  }
}

test "unfinished work waits while another cap is tried" {
  var player = sit_down()
  player.pin(1)
  player.choose(9)
  player.tab.click("Jetstream, in pieces")
  expect player.has_pinned(0)
  player.tab.click("Desert Star, in pieces")
  player.tab.click("Desert Star, in pieces")
  expect player.has_pinned(1) and player.tab.attribute("9 repeats", "aria-pressed") == "true"
}

test "a saved cap is judged again, so an edited save hangs nothing" {
  (count, turn, hung) = each(("6", 420, 1), ("6", 1, 0), ("5", 0, 0), ("6.5", 0, 0), ("0", 0, 0))
  tab = open_tab("/")
  trophy = `"find":{"model":"daisy"},` + "\"count\":{count},\"turns\":[0,0,{turn}]"
  tab.store(:local, "hubcap-fence", `{"trophies":[{` + trophy + `}]}`)
  wait(100ms)
  expect tab.texts(css("#tally")) == ["{hung} of 9 on the fence"]
}
