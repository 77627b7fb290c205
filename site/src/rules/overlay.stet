// Spins copies of the shards around the pin, and judges the result. Nothing here knows what the
// original looked like, or how many spokes it had.
import ./band { Band, heeds, puts }
import ./cap { Cap }
import ./grid { Count, Ring, Tick, full_turn, repeat_width, ring_count }
import ./shard { Shard }
import ./spot { Spot, nothing }

// Where the tick `from` goes when it's turned by a number of repeats.
spec fn turned(from: Int, count: Count, repeats: Int) -> Int {
  (from + repeats * repeat_width(count)) % full_turn
}

// Whether one of `count` evenly turned copies carries the tick `from` to `tick`.
pub spec fn reaches(from: Int, count: Count, tick: Int) -> Bool {
  any repeats in 0..count { turned(from, count, repeats) == tick }
}

// Whether any copy of any shard puts this spot at this place.
pub spec fn lands(shards: [Shard], count: Count, ring: Ring, tick: Int, spot: Spot) -> Bool {
  spot != nothing and any shard in shards {
    any i in 0..shard.arcs[ring].spots.size {
      reaches(shard.arcs[ring].start + i, count, tick) and shard.arcs[ring].spots[i] == spot
    }
  }
}

// Whether the copies leave no gap here, and all agree on this spot.
pub spec fn settles_on(shards: [Shard], count: Count, ring: Ring, tick: Int, spot: Spot) -> Bool {
  every other: Spot { lands(shards, count, ring, tick, other) == (other == spot) }
}

// The cap that the copies make, or none if they clash or leave a gap anywhere.
pub fn restore(shards: [Shard], count: Count) -> Cap? {
  claim never panics
  claim terminates
  claim if result is some(cap) {
    cap.count == count and every ring in 0..ring_count {
      every tick in 0..full_turn {
        settles_on(shards, count, ring, tick, cap.spot_at(ring, tick))
      }
    }
  }

  claim if result is none {
    any ring in 0..ring_count {
      any tick in 0..full_turn {
        every spot: Spot { not settles_on(shards, count, ring, tick, spot) }
      }
    }
  }

  var rings = List<List<Spot>>()
  for ring in 0..ring_count { rings.push(try restore_ring(shards, count, ring)) }

  Cap { count, rings }
}

fn restore_ring(shards: [Shard], count: Count, ring: Ring) -> List<Spot>? {
  claim if result is some(spots) {
    spots.size == repeat_width(count) and not spots.has(nothing) and every tick in 0..full_turn {
      settles_on(shards, count, ring, tick, spots[tick % repeat_width(count)])
    }
  } else {
    any tick in 0..full_turn {
      every spot: Spot { not settles_on(shards, count, ring, tick, spot) }
    }
  }

  width = repeat_width(count)
  band = Band(shards, ring, width)
  prove every tick in 0..full_turn {
    every spot: Spot {
      lands(shards, count, ring, tick, spot)
        == (spot != nothing
          and any shard in shards { puts(shard.arcs[ring], width, tick % width, spot) })
    }
  } by {
    one_repeat_is_enough(shards, count, ring, tick, spot)
  }

  for cell in 0..width {
    if band.cover(cell) is :gap | :clash {
      prove every spot: Spot { not settles_on(shards, count, ring, cell, spot) }
      return none
    }
  }

  band.first
}

// A spot lands on a tick just when it's put on that tick's cell of a single repeat.
proof fn one_repeat_is_enough(shards: [Shard], count: Count, ring: Ring, tick: Tick, spot: Spot) {
  spec width = repeat_width(count)
  claim lands(shards, count, ring, tick, spot)
    == (spot != nothing
      and any shard in shards { puts(shard.arcs[ring], width, tick % width, spot) })

  prove every from: Int {
    from < 0 or reaches(from, count, tick) == (from % width == tick % width)
  } by {
    if from >= 0 { copies_reach(from, count, tick) }
  }
}

pub proof fn copies_reach(from: Int, count: Count, tick: Tick) {
  require from >= 0

  spec width = repeat_width(count)
  claim reaches(from, count, tick) == (from % width == tick % width)

  if from % width == tick % width {
    spec needed = (tick / width - from / width).floor_mod(count)
    prove 0 <= needed < count and turned(from, count, needed) == tick
  }
}
