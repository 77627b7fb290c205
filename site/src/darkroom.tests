// The ghosts, the gauges and the other pictures, which have to keep up with the bench.
import test_tabs { BrowserTab, css, wait }
import ./rules/grid { point_at }
import ./rules/point { Point }
import ./testing/player { Player, sit_down }
import ./testing/tabs { at_hung_star }

with test_tabs

test "ghosts come only from shards on the turntable, and there are as many as were chosen" {
  set_time_limit(2m)
  var player = sit_down()
  player.slide(1, player.bench.placements[1].pose.center + Point { x: 450.0 })
  expect player.gauges() == ["0%", "–"]

  player.pin(0)
  for count in [3, 4] {
    player.choose(count)
    wait(2s)

    // There's a ghost at each repeat, and the dark turntable shows halfway between them.
    for half in 1..2 * count {
      color = player.color_at(player.middle(0).rotated(point_at(1.0, half * 1260 / count)))
      expect (color.r > 55) == (half % 2 == 0)
    }
  }
}

test "the gauges are full only once the last shard has caught" {
  set_time_limit(2m)
  var player = sit_down()
  player.nearly_restore()
  player.swing(2, 1, miss: 25)
  expect player.gauges()[1] != "100%"
  player.swing(2, 1)
  expect player.gauges() == ["100%", "100%"]
}

test "pictures that are still being made for one find never show on another" {
  set_time_limit(2m)
  player = sit_down()
  probes = List.filled_by(12, step => point_at(140.0, step * 210))
  before = (player.gauges(), probes.map(point => player.color_at(point)))
  for title in ["Jetstream", "Party Line", "Desert Star"] {
    player.tab.click("{title}, in pieces")
    wait(if title == "Jetstream" { 5ms } else { 135ms })
  }

  wait(2s)
  expect (player.gauges(), probes.map(point => player.color_at(point))) == before
}

test "each cap that's taken down replaces the last on the turntable, and broken ones clear it" {
  set_time_limit(2m)
  player = Player(at_hung_star(2))

  // This is on the Desert Star's red enamel, and on a turquoise petal of the Daisy Deluxe.
  point = grid.point_at(118.0, 770)
  expect player.color_at(point).r > 2 * player.color_at(point).g
  player.tab.click("Daisy Deluxe, restored")
  wait(1s)
  expect player.color_at(point).g > player.color_at(point).r + 40
  player.tab.click("Sunburst Imperial, in pieces")
  wait(1s)
  expect player.color_at(point).g < player.color_at(point).r + 20
}

// Whether the dashboard says just what's true of the Desert Star's shards, pinned at 7, or nothing.
fn is_true_of_pinned_star(tab: BrowserTab) -> Bool {
  if not tab.is_visible("1957 Desert Star") { return true }
  words = tab.texts(css(".advice"))[0]
  gauges = tab.texts(css(".gauge b"))
  (gauges == ["–", "–"] and words == "Measuring the bench…")
    or (gauges == ["100%", "37%"] and words.starts_with("Smears are where copies clash"))
}

test "a wrong bench isn't judged until it's measured, after a reload or after a hung cap" {
  set_time_limit(3m)
  var player = sit_down(is_still: true)
  player.pin_all()
  tab = player.tab
  is_reloaded = each(true, false)
  if not is_reloaded {
    player.open_nail(:daisy)
    player.restore()
    tab.click("Daisy Deluxe, restored")
  }

  wait(1s)
  always(
    () => is_true_of_pinned_star(tab),
    () => {
      if is_reloaded { tab.reload() } else { tab.click("Desert Star, in pieces") }
      wait(1s)
    },
  )
  expect tab.texts(css(".gauge b")) == ["100%", "37%"]
}

fn shows_its_own_figures(tab: BrowserTab) -> Bool {
  gauges = tab.texts(css(".gauge b")).join(" ")
  gauges == "– –" or gauges == if tab.is_visible("Restored!") { "100% 100%" } else { "100% 37%" }
}

test "however a bench is opened, the gauges show its own figures or none, even for the same find" {
  set_time_limit(3m)
  var player = sit_down(is_still: true)
  player.pin_all()
  player.finish()
  player.ask_for(1)
  player.pin_all()
  expect player.gauges() == ["100%", "37%"]
  tab = player.tab
  for is_by_number in [false, true] {
    always(
      () => shows_its_own_figures(tab),
      () => {
        tab.click("Desert Star, restored")
        expect player.gauges() == ["100%", "100%"]
        tab.click(if is_by_number { "Find by number" } else { "Back to the dig" })
        if is_by_number { player.enter("1") }
        expect player.gauges() == ["100%", "37%"]
      },
    )
  }
}
