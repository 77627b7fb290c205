// What shows, and where, in windows of different sizes.
import test_tabs { BoundingBox, BrowserTab, css, wait }
import ./rules/bench { Bench }
import ./rules/catalog { Model }
import ./rules/find { Find }
import ./rules/grid { point_at, rim_radius }
import ./rules/point { Point }
import ./testing/player { Player, cap_box, sit_down, stage }
import ./testing/tabs { at_hung_star, open_page }

with test_tabs

// The turntable has a dial round the cap's rim.
const turntable_radius = rim_radius + 24.0

fn is_inside(box: BoundingBox, outer: BoundingBox) -> Bool {
  outer.x <= box.x
    and outer.y <= box.y
    and box.x + box.width <= outer.x + outer.width
    and box.y + box.height <= outer.y + outer.height
}

// The square that reaches this far each way from a point of the bench.
fn box_around(player: Player, canvas: BoundingBox, point: Point, reach: F64) -> BoundingBox {
  corner = player.room.pixel_over(point - Point { x: reach, y: reach })
  size = 2.0 * reach * player.room.zoom
  BoundingBox { x: canvas.x + corner.x, y: canvas.y + corner.y, width: size, height: size }
}

test "the turntable and every control under it show without scrolling, and the advice isn't cut" {
  set_time_limit(3m)
  (width, height) = each((800, 380), (390, 800), (1280, 800))

  // A touch screen has larger buttons.
  has_touch = each(false, true)
  var player = Player(open_page(window: (width, height), is_still: true, has_touch: has_touch))
  window = BoundingBox { x: 0.0, y: 0.0, width: F64(width), height: F64(height) }
  canvas = player.tab.bounding_box(stage())
  expect is_inside(box_around(player, canvas, Point {}, turntable_radius), canvas)
  boxes = [canvas] + player.tab.bounding_boxes(css(".advice, .gauge, .dashboard button"))
  expect boxes.size == 19
  for at, box in boxes {
    expect is_inside(box, window) and not boxes[..at].any(other => other.overlaps(box))
  }

  // This is the longest advice.
  for index in [1, 0] { player.pin(index) }
  player.tab.press("c")
  player.turn_to(0, 8)
  player.tab.press("h")
  expect player.advice().starts_with("The chalk cross") and player.advice().ends_with("solder now.")
  expect is_inside(
    player.tab.bounding_box(css(".advice span")),
    player.tab.bounding_box(css(".advice")),
  )
  expect player.tab.bounding_box(stage()) == canvas
}

test "each No. 1's spare shards start clear of the turntable and the tag" {
  set_time_limit(4m)
  (width, height) = each((800, 380), (390, 800), (1280, 800))
  player = Player(open_page(window: (width, height), is_still: true))
  canvas = player.tab.bounding_box(stage())
  for model in Model.all {
    player.tab.click(css("#nail-{model.name}"))
    wait(100ms)
    tags = if player.room.is_wide { player.tab.bounding_boxes(css(".tag")) } else { [] }
    expect player.tab.is_visible(css(".tag")) == player.room.is_wide
    bench = Bench(Find { model }, player.room)
    for placement in [bench.placements[0], bench.placements[2]] {
      corners = placement.outline.corners.map(corner => placement.pose.place(corner))
      boxes = corners.map(corner => box_around(player, canvas, corner, 3.0))
      expect corners.all(corner => corner.length() > turntable_radius + 3.0)
      expect boxes.all(box => is_inside(box, canvas) and not tags.any(tag => tag.overlaps(box)))
    }
  }
}

test "a number can be asked for by pointer and digits, in a box that fits the window" {
  set_time_limit(4m)
  (width, height) = each((800, 380), (390, 800), (1280, 800))
  tab = open_page(window: (width, height), is_still: true, has_touch: each(false, true))
  window = BoundingBox { x: 0.0, y: 0.0, width: F64(width), height: F64(height) }
  tab.click("Find by number")
  expect tab.texts(css("dialog h2")) == ["Desert Star No. 1"]
  for digit in ["4", "1"] { tab.press(digit) }
  tab.click("Dig it up")
  tab.click("Find by number")
  expect tab.texts(css("dialog h2")) == ["Desert Star No. 41"]
  tab.click("Cancel")

  // This is the most that the box says at once.
  tab.click(css("#nail-daisy"))
  tab.click("Find by number")
  for digit in ["5", "0", "8"] { tab.press(digit) }
  tab.click("Dig it up")
  wait(500ms)
  box = tab.bounding_box(css("dialog"))
  parts = tab.bounding_boxes(css("dialog :is(h2, input, p, button)"))
  expect is_inside(box, window) and parts.size == 6 and parts.all(part => is_inside(part, box))
}

// Swings a pinned shard by some degrees, and keeps the finger on it.
fn swing_by_finger(player: Player, index: Int, degrees: Int) {
  handle = player.handle_of(index)
  from = player.room.pixel_over(handle)
  to = player.room.pixel_over(handle.rotated(point_at(1.0, degrees * 7)))
  player.tab.finger_down(stage(), from.x, from.y)
  player.tab.finger_move(stage(), to.x, to.y)
}

test "on a touch screen, the last shard stays in hand as the gauges fill" {
  set_time_limit(3m)
  width = each(1255, 1260, 1264)
  var player = Player(open_page(window: (width, 800), is_still: true, has_touch: true))
  canvas = player.tab.bounding_box(stage())
  player.pin_all()
  player.choose(5)
  swing_by_finger(player, 0, -27)
  player.tab.finger_up()
  player.catch_up()
  expect player.gauges() == ["100%", "42%"]

  swing_by_finger(player, 2, -14)
  wait(3s)
  expect player.gauges() == ["100%", "100%"] and player.tab.bounding_box(stage()) == canvas
  player.tab.finger_up()
  expect player.tab.is_visible("Restored!")
}

fn dashboard_height(tab: BrowserTab, width: Int, height: Int) -> F64 {
  tab.resize(width, height)
  tab.bounding_box(css(".dashboard")).height
}

// The widths on each side of a place where the controls change their rows.
fn edges(tab: BrowserTab, narrow: (Int, F64), wide: (Int, F64), height: Int) -> List<Int> {
  if narrow.1 == wide.1 { return [] }
  if narrow.0 + 1 == wide.0 { return [narrow.0, wide.0] }
  width = (narrow.0 + wide.0) / 2
  middle = (width, dashboard_height(tab, width, height))
  edges(tab, narrow, middle, height) + edges(tab, middle, wide, height)
}

fn bench_boxes(tab: BrowserTab, widths: [Int], height: Int) -> List<BoundingBox> {
  boxes = widths.map(width => {
    tab.resize(width, height)
    tab.bounding_box(stage())
  })

  tab.resize(1280, 800)
  wait(200ms)
  boxes
}

// A control that grew or shrank by a pixel would move an edge, wherever the fonts have put that.
test "whatever the dashboard shows, the bench keeps its size, even where the controls only just fit" {
  set_time_limit(6m)
  height = each(380, 800)
  var player = Player(open_page(is_still: true, has_touch: each(false, true)))
  tab = player.tab
  marks = [320, 520, 720, 920, 1120, 1247, 1248, 1600].map(
    width => (width, dashboard_height(tab, width, height))
  )
  var widths = List<Int>()
  for at in 1..marks.size { widths += edges(tab, marks[at - 1], marks[at], height) }
  expect widths.size >= 4
  at_first = bench_boxes(tab, widths, height)

  for step in 0..5 {
    match step {
      0 => {
        player.slide(1, player.bench.placements[1].pose.center + Point { x: 450.0 })
        tab.click("Sound")
        expect player.gauges() == ["0%", "–"]
      }
      1 => {
        // The narrow windows have pushed the loose shard in, and a move saves where it lies.
        tab.press("s")
        player.catch_up()
        player.pin_all()
        expect player.gauges() == ["100%", "37%"]
      }
      2 => {
        tab.press("c")
        player.turn_to(0, 8)
        tab.press("h")
        expect not tab.is_disabled("Solder")
      }
      3 => {
        tab.press("j")
        player.turn_to(2, 8)
        expect player.gauges() == ["27%", "100%"] and not tab.is_disabled("Unsolder")
      }
      else => {
        player.choose(5)
        expect player.gauges() == ["100%", "100%"] and tab.is_visible("Restored!")
      }
    }

    boxes = bench_boxes(tab, widths, height)
    expect (step, boxes.filter(box => not at_first.has(box))) == (step, [])
  }
}

test "when the window shrinks to a phone's, the page fits and the shards can still be pinned" {
  set_time_limit(2m)
  tab = sit_down().tab
  tab.resize(360, 680)
  var player = Player(tab)
  expect not player.tab.overflows_horizontally(css("html"))
  player.pin_all()
  expect player.has_pinned(3)
}

test "on a phone, the certificate doesn't hide the restored cap" {
  set_time_limit(2m)
  tab = at_hung_star(1)
  tab.resize(390, 664)
  wait(500ms)
  expect not tab.bounding_box(css(".certificate")).overlaps(cap_box(tab))
}

test "in a window of any shape, the certificate fits and hides no cap, nail or tool" {
  set_time_limit(3m)

  // It has more to say once the fence is full.
  tab = at_hung_star(each(1, 9))
  var spoiled = List<(Int, Int)>()
  for width in [320, 375, 412, 480, 568, 620, 667, 768, 800, 900, 1280] {
    for height in [320, 380, 568, 700, 1024] {
      tab.resize(width, height)
      wait(100ms)
      paper = tab.bounding_box(css(".certificate"))
      if paper.overlaps(cap_box(tab))
          or paper.y < tab.bounding_box(stage()).y - 1.0
          or tab.bounding_box(css(".caveat")).y > tab.bounding_box("Dig up another like it").y
          or paper.overlaps(tab.bounding_box(css(".tools")))
          or tab.overflows_horizontally(css("html"))
          or tab.overflows_horizontally(css(".certificate")) {
        spoiled.push((width, height))
      }
    }
  }

  expect spoiled == []
}
