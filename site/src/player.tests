// Plays the page with a mouse. It keeps a bench of its own, to know where the shards are.
import test_tabs { BoundingBox, BrowserTab, TestColor, css, open_tab, wait }
import ./rules/bench { Bench, Index }
import ./rules/find { Find }
import ./rules/grid { repeat_width, rim_radius, wrapped }
import ./rules/point { Point }
import ./rules/pose { Pose }
import ./rules/room { Room }

pub data Player { tab: BrowserTab, room: Room, bench: Bench }

pub fn stage() -> Text { css("#stage") }

pub fn sit_down() -> Player { Player(open_tab("/"), Find { model: :desert_star }) }

// Where in the window a whole cap is drawn.
pub fn cap_box(tab: BrowserTab) -> BoundingBox {
  box = tab.bounding_box(stage())
  room = Room(box.width, box.height)
  corner = (Point { x: -rim_radius, y: -rim_radius } - room.low) * room.zoom
  size = 2.0 * rim_radius * room.zoom
  BoundingBox { x: box.x + corner.x, y: box.y + corner.y, width: size, height: size }
}

pub fn Player.new(take tab: BrowserTab, find: Find) -> Player {
  tab.set_frame_rate(10)
  wait(2s)
  box = tab.bounding_box(stage())
  room = Room(box.width, box.height)
  Player { tab, room, bench: Bench(find, room) }
}

pub fn Player.middle(self, index: Index) -> Point {
  @bench.pieces[index].pose.place(@bench.pieces[index].outline.middle)
}

pub fn Player.on_screen(self, point: Point) -> Point { (point - @room.low) * @room.zoom }

pub fn Player.color_at(self, point: Point) -> TestColor {
  @tab.color_at(stage(), @on_screen(point).x, @on_screen(point).y)
}

pub fn Player.point_at(self, point: Point) {
  @tab.point_at(stage(), @on_screen(point).x, @on_screen(point).y)
}

// Drags a shard by its middle toward a pose, and keeps hold of it.
pub fn Player.carry(edit self, index: Index, pose: Pose) {
  @point_at(@middle(index))
  @tab.pointer_down()
  @bench.set_pose(index, pose)
  @point_at(@middle(index))
}

pub fn Player.slide(edit self, index: Index, center: Point) {
  @carry(index, Pose { center, turn: @bench.pieces[index].pose.turn })
  @tab.pointer_up()
}

// As a person would, this misses by a little.
pub fn Player.pin(edit self, index: Index) {
  @slide(index, Point { x: 5.0, y: -6.0 })
  @bench.set_pose(index, Pose { turn: @bench.pieces[index].pose.turn })
}

pub fn Player.choose(edit self, count: Int) {
  @tab.click("{count} repeats")
  @bench.count = count
}

pub fn Player.gauges(self) -> List<Text> {
  wait(200ms)
  @tab.texts(css(".gauge b"))
}

// Swings a pinned shard to a number of repeats from shard 1, and misses by some ticks.
pub fn Player.swing(edit self, index: Index, repeats: Int, miss: Int = 8) {
  turn = @bench.pieces[1].pose.turn + repeats * repeat_width(@bench.find.story().count)
  @carry(index, Pose { turn: wrapped(turn + miss) })
  @tab.pointer_up()
}

// Leaves just shard 2 to be swung.
pub fn Player.nearly_restore(edit self) {
  for index in [1, 0, 2] { @pin(index) }
  @choose(@bench.find.story().count)
  @swing(0, -1)
}

pub fn Player.restore(edit self) {
  @nearly_restore()
  @swing(2, 1)
  wait(5s)
}

// Restores a bench whose shards are all on the pin.
pub fn Player.finish(edit self) {
  @choose(@bench.find.story().count)
  @swing(0, -1)
  @swing(2, 1)
  wait(1s)
}

// The gauges, and the colors at each shard's middle and round the turntable, once they're still.
pub fn Player.sight(self) -> (List<Text>, List<TestColor>) {
  wait(1500ms)
  probes = List.filled_by(3, index => @middle(index))
    + List.filled_by(6, step => grid.point_at(140.0, step * 420))
  (@gauges(), probes.map(point => @color_at(point)))
}

pub fn Player.has_chosen(self, count: Int) -> Bool {
  @tab.attribute("{count} repeats", "aria-pressed") == "true"
}

pub fn Player.tally(self) -> Text { @tab.texts(css("#tally"))[0] }

// Whether the cap on the Desert Star's nail has red enamel, as its first edition does.
pub fn Player.has_red_star(self) -> Bool {
  cap = css("#nail-desert_star canvas")
  half = @tab.bounding_box(cap).width / 2.0
  [0, 168, 336].any(tick => {
    point = grid.point_at(half * 0.46, tick)
    color = @tab.color_at(cap, half + point.x, half + point.y)
    color.r > 2 * color.g
  })
}

pub fn Player.has_pinned(self, count: Int) -> Bool {
  @tab.attribute(stage(), "aria-label") == "The turntable, with {count} of 3 shards on the pin"
}
