import ./grid { Count, Ring, Tick, repeat_width, ring_count }
import ./spot { Spot, nothing }

// A whole hubcap, held as one repeat of each ring.
pub data Cap { count: Count, rings: List<List<Spot>> }
  where rings.size == ring_count
    and rings.all(spots => spots.size == repeat_width(count) and not spots.has(nothing))

pub fn Cap.spot_at(self, ring: Ring, tick: Tick) -> Spot {
  @rings[ring][tick % repeat_width(@count)]
}
