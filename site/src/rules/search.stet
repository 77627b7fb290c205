// Searches every way that three shards can lie on the pin, to see whether they have just one
// answer. There are too many ways to ask the judge about each.
import ./cap { Cap }
import ./grid {
  Count, Ring, Tick, fewest_repeats, full_turn, most_repeats, repeat_width, ring_count, wrapped,
}
import ./overlay { copies_reach, lands, reaches, restore, settles_on }
import ./shard { Arc, Shard, is_turned }
import ./solution { are_in_step, repeats }
import ./spot { nothing }

part proofs/search

// A hub is plain, so the rings are taken from all over, which finds a clash sooner.
const scattered_rings: List<Ring> =
  List.filled_by(ring_count, step => (120 + 53 * step) % ring_count)

// How far shards 0 and 2 are ahead of shard 1, within one repeat.
pub data Leads { first: Tick, last: Tick }

pub fn leads_of(turns: [Tick], count: Count) -> Leads {
  require turns.size == 3

  width = repeat_width(count)
  Leads {
    first: (turns[0] - turns[1]).floor_mod(width),
    last: (turns[2] - turns[1]).floor_mod(width),
  }
}

// Whether the shards can pass only at this count, and only in step.
pub fn has_one_answer(shards: [Shard], answer: Count) -> Bool {
  require shards.size == 3
  claim every count: Count {
    every leads: Leads {
      if result and could_pass(shards, leads, count) {
        count == answer and leads.first == 0 and leads.last == 0
      }
    }
  }

  for count in fewest_repeats..=most_repeats {
    expected: List<Leads> = if count == answer { [Leads { first: 0, last: 0 }] } else { [] }
    if possible_leads(shards, count) != expected { return false }
  }

  true
}

// Whatever turns the judge would pass, the search lists them.
pub proof fn misses_nothing(shards: [Shard], placed: [Shard], turns: [Tick], count: Count) {
  require lie_at(placed, shards, turns)
  claim if restore(placed, count) is not none {
    possible_leads(shards, count).has(leads_of(turns, count))
  }

  if restore(placed, count) is some(cap) { could_pass_if_restored(shards, placed, turns, cap) }
}

pub proof fn passes_only_at_answer(
  shards: [Shard],
  answer: Count,
  placed: [Shard],
  turns: [Tick],
  count: Count,
) {
  require lie_at(placed, shards, turns)
  require has_one_answer(shards, answer)
  claim if restore(placed, count) is not none {
    count == answer and every turn in turns { are_in_step(turn, turns[1], count) }
  }

  if restore(placed, count) is some(cap) { could_pass_if_restored(shards, placed, turns, cap) }
}

pub spec fn lie_at(placed: [Shard], shards: [Shard], turns: [Tick]) -> Bool {
  shards.size == 3
    and placed.size == 3
    and turns.size == 3
    and every index, shard in shards { is_turned(placed[index], shard, turns[index]) }
}

pub fn possible_leads(shards: [Shard], count: Count) -> List<Leads> {
  require shards.size == 3
  claim every leads: Leads {
    if could_pass(shards, leads, count) { result.has(leads) }
  }

  if shards.any(shard => finds_clash(shard, 0, shard, count)) { return [] }
  first_leads = agreeing_leads(shards[0], shards[1], count)
  last_leads = agreeing_leads(shards[2], shards[1], count)
  var found = List<Leads>()
  for row, first in first_leads {
    for column, last in last_leads {
      invariant every done: Leads {
        is_done = first_leads[..row].has(done.first)
          or (done.first == first and last_leads[..column].has(done.last))
        if could_pass(shards, done, count) and is_done { found.has(done) }
      }

      leads = Leads { first, last }
      if leaves_gap(shards, leads, count)
          or finds_clash(shards[0], first - last, shards[2], count) {
        continue
      }

      found.push(leads)
    }
  }

  found
}

// Whether copies of the shards, at these leads, all agree and leave no gap.
spec fn could_pass(shards: [Shard], leads: Leads, count: Count) -> Bool {
  shards.size == 3
    and leads.first < repeat_width(count)
    and leads.last < repeat_width(count)
    and (every shard in shards { agree(shard, 0, shard, count) })
    and agree(shards[0], leads.first, shards[1], count)
    and agree(shards[2], leads.last, shards[1], count)
    and agree(shards[0], leads.first - leads.last, shards[2], count)
    and fill(shards, leads, count)
}

fn agreeing_leads(shard: Shard, other: Shard, count: Count) -> List<Tick> {
  claim every lead in 0..repeat_width(count) {
    if agree(shard, lead, other, count) { result.has(lead) }
  }

  var leads = List<Tick>()
  for lead in 0..repeat_width(count) {
    if not finds_clash(shard, lead, other, count) { leads.push(lead) }
  }

  leads
}

spec fn agree(shard: Shard, lead: Int, other: Shard, count: Count) -> Bool {
  opaque

  every ring in 0..ring_count { arcs_agree(shard.arcs[ring], lead, other.arcs[ring], count) }
}

// The search needs only that a clash which is found is real, and that's all that's proved. A catch
// also needs every clash to be found, so latch.stet has its own `copies_clash`.
fn finds_clash(shard: Shard, lead: Int, other: Shard, count: Count) -> Bool {
  claim if result { not agree(shard, lead, other, count) }

  scattered_rings.any(ring => arcs_clash(shard.arcs[ring], lead, other.arcs[ring], count))
}

spec fn arcs_agree(arc: Arc, lead: Int, other: Arc, count: Count) -> Bool {
  every i, a in arc.spots {
    every j, b in other.spots {
      if are_in_step(j - i, arc.start + lead - other.start, count) {
        a == b or a == nothing or b == nothing
      }
    }
  }
}

fn arcs_clash(arc: Arc, lead: Int, other: Arc, count: Count) -> Bool {
  claim if result { not arcs_agree(arc, lead, other, count) }

  // Each copy of the arc starts this far along the other.
  width = repeat_width(count)
  var offset = (arc.start + lead - other.start).floor_mod(width) - full_turn
  while offset < other.spots.size {
    invariant are_in_step(offset, arc.start + lead - other.start, count)

    for facing in max(0, offset)..min(other.spots.size, offset + arc.spots.size) {
      (a, b) = (arc.spots[facing - offset], other.spots[facing])
      if a != b and a != nothing and b != nothing { return true }
    }

    offset += width
  }

  false
}

spec fn fill(shards: [Shard], leads: Leads, count: Count) -> Bool {
  shards.size == 3 and every ring in 0..ring_count {
    every tick in 0..full_turn { is_covered(shards, leads, count, ring, tick) }
  }
}

fn leaves_gap(shards: [Shard], leads: Leads, count: Count) -> Bool {
  require shards.size == 3
  claim if result { not fill(shards, leads, count) }

  for ring in scattered_rings {
    // A gap begins where an arc ends.
    for index, lead in [leads.first, 0, leads.last] {
      arc = shards[index].arcs[ring]
      end = wrapped(arc.start + lead + arc.spots.size)
      if not is_covered(shards, leads, count, ring, end) {
        proof is_gap(shards, leads, count, ring, end)
        return true
      }
    }
  }

  false
}

fn is_covered(shards: [Shard], leads: Leads, count: Count, ring: Ring, tick: Tick) -> Bool {
  require shards.size == 3

  covers(shards[0].arcs[ring], leads.first, tick, count)
    or covers(shards[1].arcs[ring], 0, tick, count)
    or covers(shards[2].arcs[ring], leads.last, tick, count)
}

fn covers(arc: Arc, lead: Tick, tick: Tick, count: Count) -> Bool {
  (tick - lead - arc.start).floor_mod(repeat_width(count)) < arc.spots.size
}
