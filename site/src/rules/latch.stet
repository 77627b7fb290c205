// No hand can place a shard to a seventh of a degree. So a swinging shard catches on a nearby turn
// at which it matches another. That's found by comparing the shards as they lie.
import ./grid { Count, Tick, repeat_width, ring_count, wrapped }
import ./shard { Shard }

// In ticks, which makes it about two and a half degrees.
pub const catch_reach = 17

pub spec fn is_within_catch(a: Tick, b: Tick) -> Bool {
  wrapped(a - b) <= catch_reach or wrapped(b - a) <= catch_reach
}

// The turn near this one that pulls hardest, if any pulls at all.
pub fn catch_near(turn: Tick, pull_at: fn(Tick) -> Int) -> Tick? {
  claim if result is some(caught) { is_within_catch(caught, turn) }

  var best: Tick? = none, strongest = 0
  for step in 0..=2 * catch_reach {
    // The nearest turns are tried first, so they win a tie.
    near = wrapped(turn + (if step % 2 == 0 { step / 2 } else { -(step + 1) / 2 }))
    pull = pull_at(near)
    if pull > strongest { (best, strongest) = (near, pull) }
  }

  best
}

// Whether a shard's copies match another's. Shards that don't meet, or meet only on plain metal,
// match at many turns. That isn't a lock.
pub fn locks(shard: Shard, turn: Tick, other: Shard, count: Count) -> Bool {
  not copies_clash(shard, turn, other, count)
    and copies_clash(shard, turn - 1, other, count)
    and copies_clash(shard, turn + 1, other, count)
}

// A catch needs an exact answer. `search.finds_clash` is kept apart, since it's tuned for the
// search, and its claim would let it miss a clash.
fn copies_clash(shard: Shard, turn: Int, other: Shard, count: Count) -> Bool {
  width = repeat_width(count)
  for ring in 0..ring_count {
    (mine, theirs) = (shard.arcs[ring], other.arcs[ring])
    lead = (mine.start + turn - theirs.start).floor_mod(width)
    for i, spot in mine.spots {
      var facing = (lead + i) % width
      while facing < theirs.spots.size {
        if theirs.spots[facing] != spot { return true }
        facing += width
      }
    }
  }

  false
}
