import ./grid { Count, Ring, Tick, repeat_width, ring_count }
import ./spot { Spot }

// A whole hubcap, held as one repeat of each ring.
pub data Cap { count: Count, rings: List<List<Spot>> } where rings.size == ring_count

pub fn Cap.spot_at(self, ring: Ring, tick: Tick) -> Spot {
  @rings[ring][tick % repeat_width(@count)]
}
