import ./grid { Ring, Tick, ring_count, wrapped }
import ./spot { Spot, nothing }

// The part of a shard that lies in one ring. It runs clockwise from `start`, and may be empty.
pub data Arc { start: Tick = 0, spots: List<Spot> = [] }

pub fn Arc.spot_at(self, tick: Tick) -> Spot { @spots.get(wrapped(tick - @start)) else nothing }

// A fragment of a cap, with an arc for each ring.
pub data Shard { arcs: List<Arc> } where arcs.size == ring_count

pub fn Shard.spot_at(self, ring: Ring, tick: Tick) -> Spot { @arcs[ring].spot_at(tick) }
