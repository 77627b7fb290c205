// The ghosts' whirl, and a cap's flight to the fence.
import test_tabs { BoundingBox, BrowserTab, becomes_true, css, wait }
import ./rules/grid { point_at }
import ./testing/player { Player, cap_box, sit_down, stage }
import ./testing/tabs { open_page }

with test_tabs

test "ghosts whirl into place, unless the player has asked for less motion" {
  set_time_limit(2m)
  var player = sit_down()
  is_reduced = each(false, true)
  player.tab.set_reduced_motion(is_reduced)
  player.choose(3)
  wait(100ms)
  last_ghost = player.middle(1).rotated(point_at(1.0, 1680))
  expect (player.color_at(last_ghost).r > 55) == is_reduced
  wait(1s)
  expect player.color_at(last_ghost).r > 55
}

// A window in which the Desert Star has just passed, and is being filled in.
fn just_restored(width: Int, height: Int) -> BrowserTab {
  var player = Player(open_page(window: (width, height)))
  player.nearly_restore()
  player.swing(2, 1)
  player.tab
}

// Waits for the flight, and gives its two ends. They're read from the style, since the browser
// plays a CSS animation by the real clock.
fn flight_of(tab: BrowserTab) -> (BoundingBox, BoundingBox) {
  expect becomes_true(5s, () => tab.is_visible(css(".flying")))
  style = tab.attribute(css(".flying"), "style") else ""
  numbers = style.replace("px", "").replace(";", "").words().list().filter_map(it => it.to_float())
  [x, y, size, across, down, scale] = numbers else panic("a flight's style has six numbers")
  (
    BoundingBox { x, y, width: size, height: size },
    BoundingBox { x: x + across, y: y + down, width: size * scale, height: size * scale },
  )
}

fn is_near(a: BoundingBox, b: BoundingBox) -> Bool {
  a.x.is_near(b.x, 1.0) and a.y.is_near(b.y, 1.0) and a.width.is_near(b.width, 1.0)
}

fn nail_box(tab: BrowserTab) -> BoundingBox { tab.bounding_box(css("#nail-desert_star > div")) }

test "a cap flies to its nail though the fence has been scrolled away from it" {
  set_time_limit(2m)
  tab = just_restored(390, 664)
  tab.scroll_by(css(".nails"), 400.0, 0.0)
  expect nail_box(tab).x < 0.0
  (_, to) = flight_of(tab)
  expect is_near(to, nail_box(tab))
}

test "however the page is scrolled, a flight starts on the cap and ends on its nail, in view" {
  set_time_limit(3m)

  // These all have the small sign. In a test, `page.rect` ignores `text-transform`, which makes the
  // large one too narrow.
  (width, height) = each((320, 568), (667, 320), (1280, 520))
  tab = just_restored(width, height)
  tab.scroll_by(css(".nails"), 900.0, 0.0)
  tab.scroll_by(stage(), 0.0, 900.0)
  (from, to) = flight_of(tab)
  expect is_near(from, cap_box(tab)) and is_near(to, nail_box(tab))
  expect to.x > -1.0 and to.y > -1.0
}
