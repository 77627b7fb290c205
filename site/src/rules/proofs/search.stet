part of search

spec fn make(placed: [Shard], cap: Cap) -> Bool {
  every ring in 0..ring_count {
    every tick in 0..full_turn {
      settles_on(placed, cap.count, ring, tick, cap.spot_at(ring, tick))
    }
  }
}

proof fn could_pass_if_restored(shards: [Shard], placed: [Shard], turns: [Tick], cap: Cap) {
  require lie_at(placed, shards, turns) and make(placed, cap)

  spec leads = leads_of(turns, cap.count)
  claim could_pass(shards, leads, cap.count)

  leads_are_in_step(turns, cap.count)
  prove every index, shard in shards { agree(shard, 0, shard, cap.count) } by {
    pair_agrees(shards, placed, turns, cap, index, index, 0)
  }

  pair_agrees(shards, placed, turns, cap, 0, 1, leads.first)
  pair_agrees(shards, placed, turns, cap, 2, 1, leads.last)
  pair_agrees(shards, placed, turns, cap, 0, 2, leads.first - leads.last)
  prove every ring in 0..ring_count {
    every tick in 0..full_turn { is_covered(shards, leads, cap.count, ring, tick) }
  } by {
    passing_covers(shards, placed, turns, cap, ring, tick)
  }
}

proof fn leads_are_in_step(turns: [Tick], count: Count) {
  require turns.size == 3

  spec leads = leads_of(turns, count)
  claim leads.first < repeat_width(count) and leads.last < repeat_width(count)
  claim are_in_step(leads.first, turns[0] - turns[1], count)
  claim are_in_step(leads.last, turns[2] - turns[1], count)
  claim are_in_step(leads.first - leads.last, turns[0] - turns[2], count)
}

// Two shards agree with each other, since each agrees with the cap.
proof fn pair_agrees(
  shards: [Shard],
  placed: [Shard],
  turns: [Tick],
  cap: Cap,
  a: Int,
  b: Int,
  lead: Int,
) {
  require lie_at(placed, shards, turns) and make(placed, cap)
  require 0 <= a < 3 and 0 <= b < 3 and are_in_step(lead, turns[a] - turns[b], cap.count)
  claim agree(shards[a], lead, shards[b], cap.count)

  prove every ring in 0..ring_count {
    every i, mine in shards[a].arcs[ring].spots {
      every j, theirs in shards[b].arcs[ring].spots {
        if are_in_step(
          j - i,
          shards[a].arcs[ring].start + lead - shards[b].arcs[ring].start,
          cap.count,
        ) {
          mine == theirs or mine == nothing or theirs == nothing
        }
      }
    }
  } by {
    is_in_cap(placed, cap, a, ring, i)
    is_in_cap(placed, cap, b, ring, j)
    face_each_other(
      shards[a].arcs[ring].start,
      turns[a],
      i,
      shards[b].arcs[ring].start,
      turns[b],
      j,
      lead,
      cap.count,
    )
    repeats(cap, ring, placed[a].arcs[ring].start + i, placed[b].arcs[ring].start + j)
  }
}

proof fn is_in_cap(placed: [Shard], cap: Cap, index: Size, ring: Ring, i: Size) {
  require make(placed, cap) and index < placed.size and i < placed[index].arcs[ring].spots.size

  spec arc = placed[index].arcs[ring]
  spec tick = (arc.start + i).floor_mod(full_turn)
  claim arc.spots[i] == nothing or arc.spots[i] == cap.spot_at(ring, tick)

  prove arc.spots[i] == nothing or lands(placed, cap.count, ring, tick, arc.spots[i])
}

proof fn face_each_other(
  a: Tick,
  a_turn: Tick,
  i: Size,
  b: Tick,
  b_turn: Tick,
  j: Size,
  lead: Int,
  count: Count,
) {
  require are_in_step(lead, a_turn - b_turn, count) and are_in_step(j - i, a + lead - b, count)
  claim are_in_step(wrapped(a + a_turn) + i, wrapped(b + b_turn) + j, count)
}

proof fn passing_covers(
  shards: [Shard],
  placed: [Shard],
  turns: [Tick],
  cap: Cap,
  ring: Ring,
  tick: Tick,
) {
  require lie_at(placed, shards, turns) and make(placed, cap)

  spec leads = leads_of(turns, cap.count)
  claim is_covered(shards, leads, cap.count, ring, tick)

  spec place = wrapped(tick + turns[1])
  prove lands(placed, cap.count, ring, place, cap.spot_at(ring, place))
  prove every index in 0..3 {
    every i in 0..placed[index].arcs[ring].spots.size {
      if reaches(placed[index].arcs[ring].start + i, cap.count, place) {
        is_covered(shards, leads, cap.count, ring, tick)
      }
    }
  } by {
    reaching_covers(
      shards[index].arcs[ring],
      i,
      turns[index],
      turns[1],
      [leads.first, 0, leads.last][index],
      tick,
      cap.count,
    )
  }
}

proof fn reaching_covers(
  arc: Arc,
  i: Size,
  turn: Tick,
  anchor: Tick,
  lead: Tick,
  tick: Tick,
  count: Count,
) {
  require i < arc.spots.size and are_in_step(lead, turn - anchor, count)
  require reaches(wrapped(arc.start + turn) + i, count, wrapped(tick + anchor))
  claim covers(arc, lead, tick, count)

  prove are_in_step(tick - lead - arc.start, i, count)
}

proof fn is_gap(shards: [Shard], leads: Leads, count: Count, ring: Ring, tick: Tick) {
  require shards.size == 3 and not is_covered(shards, leads, count, ring, tick)
  claim not fill(shards, leads, count)
}
