// Breaks three shards from a cap.
import random
import ./cap { Cap }
import ./cracks { Reach, Share, middle_ring, shares }
import ./grid { Ring, Tick, repeat_width, ring_count, wrapped }
import ./shard { Arc, Shard }

// Whether the shards, between them, show every spot of the repeat that starts at `from`.
pub spec fn show_repeat(shards: [Shard], cap: Cap, from: Tick) -> Bool {
  every ring in 0..ring_count {
    every tick in from..from + repeat_width(cap.count) {
      any shard in shards {
        shard.spot_at(ring, wrapped(tick)) == cap.spot_at(ring, wrapped(tick))
      }
    }
  }
}

// Whether each spot of the shard is the one that the cap had in that place.
pub spec fn is_part_of(shard: Shard, cap: Cap) -> Bool {
  every ring in 0..ring_count { is_cut_from(shard.arcs[ring], cap, ring) }
}

pub spec fn is_cut_from(arc: Arc, cap: Cap, ring: Ring) -> Bool {
  every i, spot in arc.spots { spot == cap.spot_at(ring, wrapped(arc.start + i)) }
}

pub fn shatter(cap: Cap, reaches: (Reach, Reach, Reach), from: Tick, seed: Int) -> List<Shard> {
  claim result.size == 3
  claim show_repeat(result, cap, from)
  claim every shard in result { is_part_of(shard, cap) }
  claim every shard in result { not shard.arcs[middle_ring].spots.is_empty() }

  var rng = random.new(seed)
  width = repeat_width(cap.count)
  first = shares(reaches.0, width, edit rng)
  second = shares(reaches.1, width, edit rng)
  third = shares(reaches.2, width, edit rng)
  rings = List.filled_by(
    ring_count,
    ring => split(cap, ring, from, (first[ring], second[ring], third[ring])),
  )
  [
    Shard { arcs: rings.map(arcs => arcs.0) },
    Shard { arcs: rings.map(arcs => arcs.1) },
    Shard { arcs: rings.map(arcs => arcs.2) },
  ]
}

fn split(cap: Cap, ring: Ring, from: Tick, parts: (Share, Share, Share)) -> (Arc, Arc, Arc) {
  claim every tick in from..from + repeat_width(cap.count) {
    spot = cap.spot_at(ring, wrapped(tick))
    result.0.spot_at(wrapped(tick)) == spot
      or result.1.spot_at(wrapped(tick)) == spot
      or result.2.spot_at(wrapped(tick)) == spot
  }

  claim is_cut_from(result.0, cap, ring)
    and is_cut_from(result.1, cap, ring)
    and is_cut_from(result.2, cap, ring)

  claim if every part in [parts.0, parts.1, parts.2] { 400 <= part.weight <= 1000 } {
    result.0.spots.size > 0 and result.1.spots.size > 0 and result.2.spots.size > 0
  }

  (first, second, third) = parts
  width = repeat_width(cap.count)
  total = max(1, Int(first.weight) + second.weight + third.weight)
  first_cut = from + width * first.weight / total
  second_cut = from + width * (Int(first.weight) + second.weight) / total
  (
    cut(cap, ring, from - first.before, first_cut + first.after),
    cut(cap, ring, first_cut - second.before, second_cut + second.after),
    cut(cap, ring, second_cut - third.before, from + width + third.after),
  )
}

fn cut(cap: Cap, ring: Ring, from: Int, to: Int) -> Arc {
  claim is_cut_from(result, cap, ring)
  claim every tick in from..to {
    result.spot_at(wrapped(tick)) == cap.spot_at(ring, wrapped(tick))
  }

  Arc {
    start: wrapped(from),
    spots: List.filled_by(to - from, i => cap.spot_at(ring, wrapped(from + i))),
  }
}
