// Plays the page with a mouse. It keeps a bench of its own, to know where the shards are.
import json
import test_tabs { BoundingBox, BrowserTab, TestColor, css, wait }
import ../rules/bench { Bench, Index }
import ../rules/catalog { Model }
import ../rules/draft { Draft }
import ../rules/find { Find, Number }
import ../rules/grid { repeat_width, rim_radius, wrapped }
import ../rules/point { Point }
import ../rules/pose { Pose }
import ../rules/room { Room }
import ../rules/spot { nothing }
import ./samples { star }
import ./saves { bench_key }
import ./tabs { open_page, tally_in }

// These swings, at 7 ticks to a degree, fit the outer shards of the Desert Star's No. 1 to the
// middle one.
pub const left_swing = 45 * 7
pub const right_swing = -86 * 7

pub data Player { tab: BrowserTab, room: Room, bench: Bench }

pub fn stage() -> Text { css("#stage") }

pub fn sit_down(is_still: Bool = false) -> Player { Player(open_page(is_still: is_still)) }

// Where in the window a whole cap is drawn.
pub fn cap_box(tab: BrowserTab) -> BoundingBox {
  box = tab.bounding_box(stage())
  room = Room(box.width, box.height)
  corner = room.pixel_over(Point { x: -rim_radius, y: -rim_radius })
  size = 2.0 * rim_radius * room.zoom
  BoundingBox { x: box.x + corner.x, y: box.y + corner.y, width: size, height: size }
}

// Sits down at a tab that has this find on its bench.
pub fn Player.new(take tab: BrowserTab, find: Find = star) -> Player {
  wait(2s)
  box = tab.bounding_box(stage())
  room = Room(box.width, box.height)
  Player { tab, room, bench: Bench(find, room) }
}

pub fn Player.middle(self, index: Index) -> Point {
  @bench.placements[index].pose.place(@bench.placements[index].outline.middle)
}

pub fn Player.color_at(self, point: Point) -> TestColor {
  pixel = @room.pixel_over(point)
  @tab.color_at(stage(), pixel.x, pixel.y)
}

pub fn Player.point_at(self, point: Point) {
  pixel = @room.pixel_over(point)
  @tab.point_at(stage(), pixel.x, pixel.y)
}

// Drags a shard by its middle toward a pose, and keeps hold of it.
pub fn Player.carry(edit self, index: Index, pose: Pose) {
  @point_at(@middle(index))
  @tab.pointer_down()
  @bench.set_pose(index, pose)
  @point_at(@middle(index))
}

pub fn Player.slide(edit self, index: Index, center: Point) {
  @carry(index, Pose { center, turn: @bench.placements[index].pose.turn })
  @tab.pointer_up()
}

// As a person would, this misses by a little.
pub fn Player.pin(edit self, index: Index) {
  @slide(index, Point { x: 5.0, y: -6.0 })
  @bench.set_pose(index, Pose { turn: @bench.placements[index].pose.turn })
}

pub fn Player.pin_all(edit self) {
  for index in [1, 0, 2] { @pin(index) }
}

// Goes to a nail that has no cap and no unfinished bench.
pub fn Player.open_nail(edit self, model: Model) {
  @tab.click(css("#nail-{model.name}"))
  @bench = Bench(Find { model }, @room)
  wait(500ms)
}

pub fn Player.choose(edit self, count: Int) {
  @tab.click("{count} repeats")
  @bench.count = count
}

pub fn Player.gauges(self) -> List<Text> {
  wait(200ms)
  @tab.texts(css(".gauge b"))
}

// Swings a pinned shard to a number of repeats from shard 1, and misses by some ticks.
pub fn Player.swing(edit self, index: Index, repeats: Int, miss: Int = 8) {
  turn = @bench.placements[1].pose.turn + repeats * repeat_width(@bench.find.story().count)
  @carry(index, Pose { turn: wrapped(turn + miss) })
  @tab.pointer_up()
}

pub fn Player.saved(self) -> Draft {
  json.decode<Draft>(@tab.stored(:local, bench_key(@bench.find.model)) else "")
}

// How far a shard is clockwise from shard 1, as the page last saved them.
pub fn Player.lead(self, index: Index) -> Int {
  poses = @saved().poses
  wrapped(poses[index].turn - poses[1].turn + 1260) - 1260
}

// Learns where the shards are from what the page last saved.
pub fn Player.catch_up(edit self) {
  for index, pose in @saved().poses { @bench.set_pose(index, pose) }
}

// Points of the turntable that these shards lie over, well inside their edges, and no other does.
pub fn Player.points_under(self, shards: [Index]) -> List<Point> {
  margin = List.filled_by(8, eighth => grid.point_at(7.0, eighth * 315))
  List
    .filled_by(20 * 120, step => grid.point_at(50.0 + F64(step / 120) * 10.0, step % 120 * 21))
    .filter(point => margin.all(off => @shards_at(point + off) == shards))
}

fn Player.shards_at(self, point: Point) -> List<Index> {
  all: List<Index> = [0, 1, 2]
  all.filter(index => {
    placement = @bench.placements[index]
    placement.pose.spot_under(placement.shard.value, point) != nothing
  })
}

// A point of a pinned shard where no other lies.
pub fn Player.handle_of(self, index: Index) -> Point {
  @points_under([index]).last() else panic("the shard is hidden")
}

// Takes hold of a pinned shard, and gives the point that it's held by.
pub fn Player.take_hold(self, index: Index) -> Point {
  handle = @handle_of(index)
  @point_at(handle)
  @tab.pointer_down()
  handle
}

// Swings a pinned shard clockwise, and keeps hold of it.
pub fn Player.hold_turned(self, index: Index, ticks: Int) {
  @point_at(@take_hold(index).rotated(grid.point_at(1.0, ticks)))
}

// The same, with the pointer far enough out to pull an unsoldered shard off the pin.
pub fn Player.hold_far_off(self, index: Index, ticks: Int) {
  turned = @take_hold(index).rotated(grid.point_at(1.0, ticks))
  @point_at(turned * (400.0 / turned.length()))
}

pub fn Player.turn_by(edit self, index: Index, ticks: Int) {
  @hold_turned(index, ticks)
  @tab.pointer_up()

  // A restored cap's bench is no longer saved.
  if not @tab.is_visible("Restored!") { @catch_up() }
}

pub fn Player.turn_to(edit self, index: Index, lead: Int) { @turn_by(index, lead - @lead(index)) }

pub fn Player.has_copies(self) -> Bool { @tab.attribute("Copies", "aria-pressed") == "true" }

pub fn Player.advice(self) -> Text {
  wait(200ms)
  @tab.texts(css(".advice"))[0]
}

// With the copies off, fits and solders the shards of the Desert Star's No. 1, once they're pinned.
pub fn Player.solder_star(edit self) {
  @tab.click("Copies")
  for (index, swing) in [(0, left_swing), (2, right_swing)] {
    @turn_by(index, swing)
    @tab.click("Solder")
  }
}

// Leaves just shard 2 to be swung.
pub fn Player.nearly_restore(edit self) {
  @pin_all()
  @choose(@bench.find.story().count)
  @swing(0, -1)
}

pub fn Player.restore(edit self) {
  @nearly_restore()
  @swing(2, 1)
  wait(5s)
}

// Restores a bench whose shards are all on the pin.
pub fn Player.finish(edit self) {
  @choose(@bench.find.story().count)
  @swing(0, -1)
  @swing(2, 1)
  wait(1s)
}

// The gauges, and the colors at each shard's middle and round the turntable, once they're still.
pub fn Player.sight(self) -> (List<Text>, List<TestColor>) {
  wait(1500ms)
  probes = List.filled_by(3, index => @middle(index))
    + List.filled_by(6, step => grid.point_at(140.0, step * 420))
  (@gauges(), probes.map(point => @color_at(point)))
}

pub fn Player.has_chosen(self, count: Int) -> Bool {
  @tab.attribute("{count} repeats", "aria-pressed") == "true"
}

pub fn Player.enter(self, typed: Str) {
  @tab.type(css("#number"), typed)
  @tab.press("enter")
}

// Asks for a find, and expects its shards to be laid out afresh.
pub fn Player.ask_for(edit self, number: Number) {
  @tab.click("Find by number")
  @enter("{number}")
  @bench = Bench(Find.numbered(@bench.find.model, number), @room)
  expect not @tab.is_visible(css("dialog")) and @has_pinned(0)
}

// The number on the tag.
pub fn Player.number(self) -> Text { @tab.texts(css(".tag .serial"))[0] }

pub fn Player.tally(self) -> Text { tally_in(@tab) }

// The color of the cap on the Desert Star's nail, where its spokes and its enamel take turns.
pub fn Player.color_of_hung_star(self, tick: Int) -> TestColor {
  cap = css("#nail-desert_star canvas")
  half = @tab.bounding_box(cap).width / 2.0
  point = grid.point_at(half * 0.46, tick)
  @tab.color_at(cap, half + point.x, half + point.y)
}

// Whether the cap on the Desert Star's nail has red enamel, as its No. 1 does.
pub fn Player.has_red_star(self) -> Bool {
  [0, 168, 336].map(tick => @color_of_hung_star(tick)).any(color => color.r > 2 * color.g)
}

pub fn Player.has_pinned(self, count: Int) -> Bool {
  @tab.attribute(stage(), "aria-label") == "The turntable, with {count} of 3 shards on the pin"
}
