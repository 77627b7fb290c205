// Proves that what `shatter` breaks, `restore` can mend. Nothing here runs.
import ./bench { Bench }
import ./cap { Cap }
import ./find { Find }
import ./grid { Count, Ring, Tick, full_turn, repeat_width, ring_count, wrapped }
import ./overlay { copies_reach, lands, reaches, restore, settles_on }
import ./shard { Arc, Shard, is_turned }
import ./shatter { is_part_of, show_repeat }
import ./spot { Spot, nothing }

// Whether two turns differ by a whole number of repeats.
pub spec fn are_in_step(a: Int, b: Int, count: Count) -> Bool {
  a.floor_mod(repeat_width(count)) == b.floor_mod(repeat_width(count))
}

// What a cap has at a place, once it's turned clockwise by `turn`.
pub spec fn turned_spot(cap: Cap, turn: Tick, ring: Ring, tick: Tick) -> Spot {
  cap.spot_at(ring, wrapped(tick - turn))
}

// Whether `restored` is the original, turned clockwise by `turn`.
pub spec fn is_original(restored: Cap, original: Cap, turn: Tick) -> Bool {
  restored.count == original.count and every ring in 0..ring_count {
    every tick in 0..full_turn {
      restored.spot_at(ring, tick) == turned_spot(original, turn, ring, tick)
    }
  }
}

spec fn lie_in_step(placed: [Shard], shards: [Shard], turns: [Tick], count: Count) -> Bool {
  shards.size == 3 and placed.size == 3 and turns.size == 3 and every index, shard in shards {
    is_turned(placed[index], shard, turns[index]) and are_in_step(turns[index], turns[1], count)
  }
}

// Whether the shards are pinned and in step, at the original's count.
pub spec fn is_solved(bench: Bench) -> Bool {
  bench.count == bench.find.story().count and every placement in bench.placements {
    placement.pose.is_pinned()
      and are_in_step(placement.pose.turn, bench.placements[1].pose.turn, bench.count)
  }
}

// Any find can be restored, and the result is its original.
pub proof fn passes_in_step(bench: Bench) {
  require bench.find.shards() returns _  // It does, unless memory runs out.
  require is_solved(bench)

  spec original = bench.find.original()
  claim bench.implied_cap() is some(cap)
    and is_original(cap, original, bench.placements[1].pose.turn)

  restores_in_step(bench.find, bench.as_placed(), bench.placements.map(it => it.pose.turn))
}

// At its own count, any find passes with its shards in step, whichever repeats they lie in.
proof fn restores_in_step(find: Find, placed: [Shard], turns: [Tick]) {
  require lie_in_step(placed, find.shards(), turns, find.story().count)

  spec original = find.original()
  claim restore(placed, find.story().count) is some(cap) and is_original(cap, original, turns[1])

  spec shards = find.shards()
  prove every ring in 0..ring_count {
    every tick in 0..full_turn {
      settles_on(placed, original.count, ring, tick, turned_spot(original, turns[1], ring, tick))
    }
  } by {
    settles_in_step(original, shards, placed, turns, ring, tick)
  }

  restores_what_settles(placed, original, turns[1])
}

proof fn restores_what_settles(placed: [Shard], original: Cap, turn: Tick) {
  require every ring in 0..ring_count {
    every tick in 0..full_turn {
      settles_on(placed, original.count, ring, tick, turned_spot(original, turn, ring, tick))
    }
  }

  claim restore(placed, original.count) is some(cap) and is_original(cap, original, turn)

  if restore(placed, original.count) is some(cap) {
    prove every ring in 0..ring_count {
      every tick in 0..full_turn {
        cap.spot_at(ring, tick) == turned_spot(original, turn, ring, tick)
      }
    } by {
      settles_once(
        placed,
        original.count,
        ring,
        tick,
        cap.spot_at(ring, tick),
        turned_spot(original, turn, ring, tick),
      )
    }
  }
}

proof fn settles_once(placed: [Shard], count: Count, ring: Ring, tick: Tick, a: Spot, b: Spot) {
  require settles_on(placed, count, ring, tick, a) and settles_on(placed, count, ring, tick, b)
  claim a == b
}

proof fn settles_in_step(
  cap: Cap,
  shards: [Shard],
  placed: [Shard],
  turns: [Tick],
  ring: Ring,
  tick: Tick,
) {
  require lie_in_step(placed, shards, turns, cap.count)
  require any from: Tick { show_repeat(shards, cap, from) }
  require every shard in shards { is_part_of(shard, cap) }

  spec spot = turned_spot(cap, turns[1], ring, tick)
  claim settles_on(placed, cap.count, ring, tick, spot)

  // What lands here is what broke from `source`, or from a whole number of repeats away.
  spec source = tick - turns[1]
  prove every index, shard in shards {
    every i in 0..shard.arcs[ring].spots.size {
      reaches(placed[index].arcs[ring].start + i, cap.count, tick)
        == are_in_step(shard.arcs[ring].start + i, source, cap.count)
    }
  } by {
    reaches_in_step(shard.arcs[ring].start, i, turns[index], turns[1], cap.count, tick)
  }

  // All of that is the same spot, so nothing clashes.
  prove every shard in shards {
    every i, other in shard.arcs[ring].spots {
      if are_in_step(shard.arcs[ring].start + i, source, cap.count) { other == spot }
    }
  } by {
    repeats(cap, ring, shard.arcs[ring].start + i, source)
  }

  // The full repeat has one such place, so there's no gap.
  prove every from: Tick {
    if show_repeat(shards, cap, from) {
      any shard in shards { spans(shard.arcs[ring], source, cap.count) }
    }
  } by {
    repeat_spans(shards, cap, from, ring, source)
  }
}

// Whether some part of the arc is in step with `source`.
spec fn spans(arc: Arc, source: Int, count: Count) -> Bool {
  any i in 0..arc.spots.size { are_in_step(arc.start + i, source, count) }
}

proof fn repeat_spans(shards: [Shard], cap: Cap, from: Tick, ring: Ring, source: Int) {
  require show_repeat(shards, cap, from)
  claim any shard in shards { spans(shard.arcs[ring], source, cap.count) }

  spec shown = from + (source - from).floor_mod(repeat_width(cap.count))
  is_in_repeat(from, source, cap.count)
  has_metal(shards, cap, from, ring, shown)
  prove every shard in shards {
    if shard.spot_at(ring, wrapped(shown)) != nothing { spans(shard.arcs[ring], source, cap.count) }
  } by {
    wraps_in_step(shard.arcs[ring].start, shown, cap.count)
  }
}

proof fn has_metal(shards: [Shard], cap: Cap, from: Tick, ring: Ring, tick: Int) {
  require show_repeat(shards, cap, from) and from <= tick < from + repeat_width(cap.count)
  claim any shard in shards { shard.spot_at(ring, wrapped(tick)) != nothing }

  prove cap.spot_at(ring, wrapped(tick)) != nothing
}

pub proof fn repeats(cap: Cap, ring: Ring, a: Int, b: Int) {
  require are_in_step(a, b, cap.count)
  claim cap.spot_at(ring, a.floor_mod(full_turn)) == cap.spot_at(ring, b.floor_mod(full_turn))
}

proof fn is_in_repeat(from: Tick, source: Int, count: Count) {
  spec shown = from + (source - from).floor_mod(repeat_width(count))
  claim from <= shown < from + repeat_width(count) and are_in_step(shown, source, count)
}

proof fn wraps_in_step(start: Tick, ticks: Int, count: Count) {
  claim are_in_step(start + wrapped(ticks.floor_mod(full_turn) - start), ticks, count)
}

proof fn reaches_in_step(
  start: Tick,
  along: Size,
  own_turn: Tick,
  turn: Tick,
  count: Count,
  tick: Tick,
) {
  require are_in_step(own_turn, turn, count)
  claim reaches(wrapped(start + own_turn) + along, count, tick)
    == are_in_step(start + along, tick - turn, count)

  copies_reach(wrapped(start + own_turn) + along, count, tick)
}
