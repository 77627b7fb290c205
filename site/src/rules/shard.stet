import ./grid { Ring, Tick, ring_count, wrapped }
import ./spot { Spot, nothing }

// The part of a shard that lies in one ring. It runs clockwise from `start`, and may be empty.
pub data Arc { start: Tick = 0, spots: List<Spot> = [] }

// A fragment of a cap, with an arc for each ring.
pub data Shard { arcs: List<Arc> } where arcs.size == ring_count

pub fn Shard.spot_at(self, ring: Ring, tick: Int) -> Spot {
  arc = @arcs[ring]
  arc.spots.get(wrapped(tick - arc.start)) else nothing
}
