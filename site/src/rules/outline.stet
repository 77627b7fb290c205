// The edge of a shard, measured from its cap's center.
import ./grid { point_at, radius_of }
import ./point { Point }
import ./shard { Shard }

// All of the shard is within `radius` of `middle`.
pub data Outline { corners: List<Point>, middle: Point, radius: F64 }

pub fn Outline.new(shard: Shard) -> Outline {
  inner = shard.arcs.find_where(arc => not arc.spots.is_empty()) else panic("a shard has metal")
  outer = shard.arcs.find_last_where(arc => not arc.spots.is_empty()) else inner

  var corners = List<Point>()
  for ring in inner..outer by 2 { corners.push(along(shard, ring, 0)) }
  for percent in 0..100 by 2 { corners.push(along(shard, outer, percent)) }
  for step in 0..outer - inner by 2 { corners.push(along(shard, outer - step, 100)) }
  for percent in 0..100 by 10 { corners.push(along(shard, inner, 100 - percent)) }

  (low, high) = bounds(corners)
  middle = (low + high) / 2.0
  var radius = 0.0
  for corner in corners { radius = max(radius, (corner - middle).length()) }
  Outline { corners, middle, radius: radius + 2.0 }
}

fn along(shard: Shard, ring: Int, percent: Int) -> Point {
  arc = shard.arcs[ring]
  point_at(radius_of(ring), arc.start + arc.spots.size * percent / 100)
}

// The top left and bottom right corners of the box round some points.
pub fn bounds(points: [Point]) -> (Point, Point) {
  var low = points[0], high = points[0]
  for point in points {
    low = Point { x: min(low.x, point.x), y: min(low.y, point.y) }
    high = Point { x: max(high.x, point.x), y: max(high.y, point.y) }
  }

  (low, high)
}
