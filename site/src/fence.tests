import test_tabs { BrowserTab, css, wait }
import ./rules/find { Find }
import ./rules/grid
import ./rules/pose { Pose }
import ./rules/trophy { Trophy }
import ./testing/player { Player, cap_box, sit_down, stage }
import ./testing/samples { star }
import ./testing/saves { daisy_entry, earned, fence_key, fence_of, fence_with, saved_fence }
import ./testing/tabs { at_hung_star, open_page, tally_in }

with test_tabs

test "a restored cap hangs on the fence as it lay, and is still there after a reload" {
  set_time_limit(2m)
  var player = sit_down()
  expect player.tally() == "0 of 9 on the fence"
  player.restore()
  expect player.tally() == "1 of 9 on the fence"

  player.tab.reload()
  wait(1s)
  expect player.tally() == "1 of 9 on the fence" and player.tab.is_visible("Desert Star, restored")
  expect player.tab.attribute("Daisy Deluxe, in pieces", "aria-current") == "true"
  for tenth in 0..10 {
    color = player.color_of_hung_star(player.bench.placements[1].pose.turn + tenth * 252)
    expect (color.r > 2 * color.g) == (tenth % 2 == 1)
  }
}

test "unfinished work waits while another cap is tried" {
  set_time_limit(2m)
  var player = sit_down()
  player.pin(1)
  player.choose(9)
  player.tab.click("Jetstream, in pieces")
  expect player.has_pinned(0)
  player.tab.click("Desert Star, in pieces")
  player.tab.click("Desert Star, in pieces")
  expect player.has_pinned(1) and player.has_chosen(9)
}

test "a saved cap is judged again, so an edited save hangs nothing" {
  set_time_limit(2m)
  (count, turn, hung) = each(("6", 420, 1), ("6", 1, 0), ("5", 0, 0), ("6.5", 0, 0), ("0", 0, 0))
  tab = open_page()
  entry = daisy_entry.replace("6", count).replace("0]", "{turn}]")
  tab.store(:local, fence_key, fence_of([entry]))
  wait(100ms)
  expect tally_in(tab) == "{hung} of 9 on the fence"
}

test "the fence isn't called full while a saved cap doesn't pass" {
  set_time_limit(2m)
  var trophies = Model.all.map(model => earned(Find { model }))
  trophies[2].turns[2] = 9
  tab = open_page(fence: fence_with(trophies), is_still: true)
  expect tally_in(tab) == "8 of 9 on the fence"
  expect not tab.is_visible("The fence is full, and the collector thanks you kindly.")
  tab.click("Next find")
  expect tab.is_visible("1955 Crosstown Spinner")
}

// What's on show at the Daisy Deluxe, and then at the next find.
fn tour(tab: BrowserTab) -> List<Text> {
  var screens = List<Text>()
  for target in ["Daisy Deluxe, restored", "Next find"] {
    tab.click(target)
    wait(500ms)
    screens.push(tab.screen())
  }

  screens
}

test "a saved cap that doesn't pass counts for no more than one that was never saved" {
  set_time_limit(3m)
  (hung, spoiled) = each(
    (2, Trophy { ..earned(Find { model: :crosstown }), turns: [1, 0, 0] }),
    (4, Trophy { ..earned(star), count: 10 }),
    (9, Trophy { ..earned(star), find: Find.numbered(:desert_star, 2) }),
  )
  others = Model.all[..hung]
    .filter(model => model != spoiled.find.model)
    .map(model => earned(Find { model }))
  without = open_page(fence: fence_with(others), is_still: true)
  expected = tour(without)
  without.close()
  expect tour(open_page(fence: fence_with(others + [spoiled]), is_still: true)) == expected
}

test "a cap from the fence can be looked at, and Next find goes to the first empty nail" {
  set_time_limit(2m)
  tab = at_hung_star(2)
  expect tab.is_visible("It repeats 5 times. The gold seams mark your three shards.")
  tab.click("Next find")
  expect tab.is_visible("1955 Crosstown Spinner") and not tab.is_visible("Restored!")
}

test "on a phone, the certificate doesn't hide the restored cap" {
  set_time_limit(2m)
  tab = at_hung_star(1)
  tab.resize(390, 664)
  wait(500ms)
  expect not tab.bounding_box(css(".certificate")).overlaps(cap_box(tab))
}

test "in a window of any shape, the certificate fits and hides no cap, nail or tool" {
  set_time_limit(3m)

  // It has more to say once the fence is full.
  tab = at_hung_star(each(1, 9))
  var spoiled = List<(Int, Int)>()
  for width in [320, 375, 412, 480, 568, 620, 667, 768, 800, 900, 1280] {
    for height in [320, 380, 568, 700, 1024] {
      tab.resize(width, height)
      wait(100ms)
      paper = tab.bounding_box(css(".certificate"))
      if paper.overlaps(cap_box(tab))
          or paper.y < tab.bounding_box(stage()).y - 1.0
          or tab.bounding_box(css(".caveat")).y > tab.bounding_box("Dig up another like it").y
          or paper.overlaps(tab.bounding_box(css(".tools")))
          or tab.overflows_horizontally(css("html"))
          or tab.overflows_horizontally(css(".certificate")) {
        spoiled.push((width, height))
      }
    }
  }

  expect spoiled == []
}

test "each cap that's taken down replaces the last on the turntable, and broken ones clear it" {
  set_time_limit(2m)
  player = Player(at_hung_star(2))

  // This is on the Desert Star's red enamel, and on a turquoise petal of the Daisy Deluxe.
  point = grid.point_at(118.0, 770)
  expect player.color_at(point).r > 2 * player.color_at(point).g
  player.tab.click("Daisy Deluxe, restored")
  wait(1s)
  expect player.color_at(point).g > player.color_at(point).r + 40
  player.tab.click("Sunburst Imperial, in pieces")
  wait(1s)
  expect player.color_at(point).g < player.color_at(point).r + 20
}

test "nothing is saved for a match that's only held, and then canceled" {
  set_time_limit(2m)
  var player = sit_down()
  player.nearly_restore()
  player.carry(2, Pose { turn: player.bench.placements[1].pose.turn })
  expect player.gauges() == ["100%", "100%"]
  player.tab.press("escape")
  player.tab.pointer_up()
  wait(1s)
  expect player.tab.stored(:local, fence_key) is none and not player.tab.is_visible("Restored!")
}

test "a bench that comes right while a shard is held isn't lost by opening another" {
  set_time_limit(2m)
  var player = sit_down()
  player.nearly_restore()
  player.choose(3)
  for index in [0, 2] { player.swing(index, 0) }

  // One finger rests on a shard, which holds up the verdict, while the other hand moves on.
  held = player.room.pixel_over(player.middle(2))
  player.tab.finger_down(stage(), held.x, held.y)
  player.choose(5)
  expect player.gauges() == ["100%", "100%"] and not player.tab.is_visible("Restored!")
  player.tab.click("Jetstream, in pieces")
  player.tab.finger_up()
  player.tab.click(css("#nail-desert_star"))
  wait(5s)
  expect player.tally() == "1 of 9 on the fence"
}

test "a cap is kept even if the player moves on before it has flown to the fence" {
  set_time_limit(2m)
  var player = sit_down()
  player.nearly_restore()
  player.swing(2, 1)
  player.tab.click("Next find")
  wait(200ms)
  expect player.tally() == "1 of 9 on the fence" and player.has_pinned(0)
}

test "with a full fence, another find takes its model's nail only once it's restored" {
  set_time_limit(2m)
  tab = at_hung_star(9)
  expect tab.is_visible("The fence is full, and the collector thanks you kindly.")
  before = tab.stored(:local, fence_key)
  tab.click("Dig up another like it")
  var player = Player(tab, find: Find.numbered(:desert_star, 2))
  expect player.has_pinned(0) and player.tab.stored(:local, fence_key) == before

  player.restore()
  expect saved_fence(player.tab).get(:desert_star)?.find == player.bench.find
    and player.tally() == "9 of 9 on the fence"
}

test "digging passes over a find that has two answers" {
  set_time_limit(2m)
  tab = open_page(fence: fence_with([earned(Find.numbered(:daisy, 507))]), is_still: true)
  tab.click("Daisy Deluxe, restored")
  tab.click("Dig up another like it")
  var player = Player(tab, find: Find.numbered(:daisy, 509))
  player.restore()
  expect saved_fence(player.tab).get(:daisy)?.find == player.bench.find
}

test "the fence keeps its cap while the replacement is filled in" {
  set_time_limit(2m)
  tab = at_hung_star(1)
  tab.set_reduced_motion(false)
  tab.click("Dig up another like it")
  var player = Player(tab, find: Find.numbered(:desert_star, 2))
  player.nearly_restore()
  player.swing(2, 1)
  wait(1s)
  expect player.tab.is_visible("Restored!") and player.tally() == "1 of 9 on the fence"
}

test "whatever follows a dig's restoration, its nail shows the old cap and then the new one" {
  set_time_limit(3m)
  next = each("", "Next find", "Dig up another like it")
  tab = at_hung_star(1)
  tab.click("Dig up another like it")
  var player = Player(tab, find: Find.numbered(:desert_star, 2))
  player.nearly_restore()
  player.tab.set_reduced_motion(false)
  player.swing(2, 1)
  expect saved_fence(player.tab).get(:desert_star)?.find == player.bench.find

  // It lands when its flight ends, or when the player moves on.
  var has_flown = false, has_landed = false
  for step in 0..60 {
    is_flying = player.tab.is_visible(css(".flying"))
    has_landed = has_landed or (has_flown and not is_flying)
    has_flown = has_flown or is_flying
    expect player.tally() == "1 of 9 on the fence" and player.has_red_star() != has_landed
    if has_landed { break }
    wait(200ms)
    if step == 3 and next != "" {
      player.tab.click(next)
      has_landed = true
    }
  }

  expect has_landed
}
