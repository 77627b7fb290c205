// How much of the bench a canvas shows. Spare shards lie beside the turntable on a wide screen, and
// below it on a tall one.
import ./point { Point }

// `low` and `high` are the canvas's corners on the bench, and `zoom` is its pixels to a unit.
pub data Room { low: Point, high: Point, zoom: F64, is_wide: Bool }

// A room to use when there's no canvas to measure.
pub const desk = Room(1040.0, 590.0)

pub fn Room.new(width: F64, height: F64) -> Room {
  wide_zoom = min(width / 1040.0, height / 590.0)
  tall_zoom = min(width / 730.0, height / 910.0)
  is_wide = wide_zoom >= tall_zoom
  zoom = max(max(wide_zoom, tall_zoom), 0.01)
  half = Point { x: width, y: height } / (2.0 * zoom)
  middle = Point { y: if is_wide { 0.0 } else { 160.0 } }
  Room { low: middle - half, high: middle + half, zoom, is_wide }
}

pub fn Room.point_under(self, x: F64, y: F64) -> Point { @low + Point { x, y } / @zoom }

pub fn Room.pixel_over(self, point: Point) -> Point { (point - @low) * @zoom }

// Where the middle of each shard starts. One is on the turntable, so there are ghosts from the
// first.
pub fn Room.home(self, index: Int) -> Point {
  if index == 1 { return Point { x: 62.0, y: -128.0 } }
  side = if index == 0 { -1.0 } else { 1.0 }
  if @is_wide { Point { x: side * 405.0, y: 60.0 } } else { Point { x: side * 225.0, y: 465.0 } }
}

// A bench that was saved when tall rooms were smaller has its spare shards here.
pub fn Room.former_home(self, index: Int) -> Point {
  if @is_wide or index == 1 { return @home(index) }
  Point { x: if index == 0 { -148.0 } else { 148.0 }, y: 385.0 }
}

// The nearest point at which a shard's middle can still be reached.
pub fn Room.within_reach(self, point: Point) -> Point {
  margin = 40.0
  Point {
    x: max(@low.x + margin, min(point.x, @high.x - margin)),
    y: max(@low.y + margin, min(point.y, @high.y - margin)),
  }
}

expect Room(1040.0, 590.0).point_under(520.0, 295.0) == Point {}
expect Room(365.0, 455.0).point_under(0.0, 0.0) == Point { x: -365.0, y: -295.0 }
expect Room(365.0, 455.0).pixel_over(Point { x: 5.0, y: 105.0 }) == Point { x: 185.0, y: 200.0 }
