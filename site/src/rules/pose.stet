// Where a shard lies, and what it then puts on the turntable's grid.
import ./grid {
  Tick, full_turn, point_at, radians, radius_of, ring_at, ring_count, tick_toward, wrapped,
}
import ./outline { Outline }
import ./point { Point }
import ./shard { Arc, Shard, has_spot, is_turned }
import ./spot { Spot, nothing }

// `center` is where the center of the shard's lost cap would be.
pub data Pose { center: Point = Point {}, turn: Tick = 0 }

pub fn Pose.is_pinned(self) -> Bool { @center == Point {} }

// Where a point of the shard is on the bench.
pub fn Pose.place(self, point: Point) -> Point { @center + point.rotated(point_at(1.0, @turn)) }

// What a shard in this pose has at a point of the bench.
pub fn Pose.spot_under(self, shard: Shard, point: Point) -> Spot {
  claim result == nothing or has_spot(shard, result)

  own = point - @center
  ring = ring_at(own.length()) else return nothing
  shard.spot_at(ring, wrapped(tick_toward(own.x, own.y) - @turn))
}

// Whether each spot of `seen` is what the shard, in this pose, has over that place on the grid.
pub spec fn is_view_of(seen: Shard, shard: Shard, pose: Pose) -> Bool {
  if pose.is_pinned() { return is_turned(seen, shard, pose.turn) }
  every ring, arc in seen.arcs { is_ring_of(arc, ring, shard, pose) }
}

pub spec fn is_ring_of(arc: Arc, ring: Int, shard: Shard, pose: Pose) -> Bool {
  arc.spots.size <= full_turn and every i, spot in arc.spots {
    spot == pose.spot_under(shard, point_at(1.0, wrapped(arc.start + i)) * radius_of(ring))
  }
}

// The shard as it's seen from the pin. Whatever hangs over the turntable's edge is left out.
pub fn placed(shard: Shard, outline: Outline, pose: Pose) -> Shard {
  claim is_view_of(result, shard, pose)

  // However the geometry rounds, no spot is made up.
  claim every arc in result.arcs {
    every spot in arc.spots { spot == nothing or has_spot(shard, spot) }
  }

  if pose.is_pinned() { return shard.turned(pose.turn) }

  middle = pose.place(outline.middle)
  directions = List.filled_by(full_turn, tick => point_at(1.0, tick))
  Shard {
    arcs: List.filled_by(ring_count, ring => {
      radius = radius_of(ring)
      half = half_crossing(radius, middle.length(), outline.radius)
      start = wrapped(tick_toward(middle.x, middle.y) - half)
      spots = List.filled_by(
        2 * half,
        i => pose.spot_under(shard, directions[wrapped(start + i)] * radius),
      )
      Arc { start, spots }
    }),
  }
}

// Half of the ticks for which a ring is inside a circle whose middle is `distance` from the pin.
fn half_crossing(radius: F64, distance: F64, circle_radius: F64) -> Int {
  if radius + distance <= circle_radius { return full_turn / 2 }
  if (radius - distance).abs() >= circle_radius { return 0 }
  cosine = (radius.powi(2) + distance.powi(2) - circle_radius.powi(2)) / (2.0 * radius * distance)
  (cosine.clamp(-1.0, 1.0).acos() / radians(1)).ceil().to_int_clamped(0, full_turn / 2)
}
