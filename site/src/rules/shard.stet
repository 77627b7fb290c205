import ./grid { Ring, Tick, ring_count, wrapped }
import ./spot { Spot, nothing }

// The part of a shard that lies in one ring. It runs clockwise from `start`, and may be empty.
pub data Arc { start: Tick = 0, spots: List<Spot> = [] }

pub fn Arc.spot_at(self, tick: Tick) -> Spot { @spots.get(wrapped(tick - @start)) else nothing }

// A fragment of a cap, with an arc for each ring.
pub data Shard { arcs: List<Arc> } where arcs.size == ring_count

pub fn Shard.spot_at(self, ring: Ring, tick: Tick) -> Spot { @arcs[ring].spot_at(tick) }

pub spec fn has_spot(shard: Shard, spot: Spot) -> Bool {
  any arc in shard.arcs { arc.spots.has(spot) }
}

// Whether `turned` has just the metal of `shard`, with each arc moved clockwise by `turn`.
pub spec fn is_turned(turned: Shard, shard: Shard, turn: Tick) -> Bool {
  every ring in 0..ring_count {
    turned.arcs[ring].start == wrapped(shard.arcs[ring].start + turn)
      and turned.arcs[ring].spots == shard.arcs[ring].spots
  }
}

// Turned clockwise about its cap's center.
pub fn Shard.turned(self, turn: Tick) -> Shard {
  claim is_turned(result, self, turn)
  claim every ring in 0..ring_count {
    every tick: Tick {
      result.spot_at(ring, wrapped(tick + turn)) == @spot_at(ring, tick)
    }
  }

  Shard { arcs: @arcs.map(arc => Arc { start: wrapped(arc.start + turn), spots: arc.spots }) }
}
