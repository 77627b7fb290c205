// How two shards on the pin meet. Copies, the count and the original play no part.
import ./grid { Ring, Tick, full_turn, ring_count, wrapped }
import ./shard { Arc, Shard }
import ./spot { Spot, nothing }

pub type Contact = apart | agreed | clash

// Whether both arcs have metal at a tick, once the first is turned clockwise by `lead`.
spec fn overlap_at(arc: Arc, lead: Tick, other: Arc, tick: Tick) -> Bool {
  arc.spot_at(wrapped(tick - lead)) != nothing and other.spot_at(tick) != nothing
}

pub spec fn clash_at(arc: Arc, lead: Tick, other: Arc, tick: Tick) -> Bool {
  overlap_at(arc, lead, other, tick) and arc.spot_at(wrapped(tick - lead)) != other.spot_at(tick)
}

spec fn overlap(shard: Shard, lead: Tick, other: Shard) -> Bool {
  any ring: Ring {
    any tick: Tick { overlap_at(shard.arcs[ring], lead, other.arcs[ring], tick) }
  }
}

pub spec fn clash(shard: Shard, lead: Tick, other: Shard) -> Bool {
  any ring: Ring {
    any tick: Tick { clash_at(shard.arcs[ring], lead, other.arcs[ring], tick) }
  }
}

// Whether a shard that's turned `lead` ticks clockwise from another fits it. Shards that meet only
// on plain metal agree at many leads, and that isn't a fit.
pub fn fits(shard: Shard, lead: Tick, other: Shard) -> Bool {
  claim result
    == (overlap(shard, lead, other)
      and not clash(shard, lead, other)
      and clash(shard, wrapped(lead - 1), other)
      and clash(shard, wrapped(lead + 1), other))

  contact(shard, lead, other) == :agreed
    and contact(shard, wrapped(lead - 1), other) == :clash
    and contact(shard, wrapped(lead + 1), other) == :clash
}

pub fn contact(shard: Shard, lead: Tick, other: Shard) -> Contact {
  claim (result == :clash) == clash(shard, lead, other)
  claim (result == :apart) == not overlap(shard, lead, other)

  var found = Contact.apart
  for ring in 0..ring_count {
    invariant found == :apart or (found == :agreed and overlap(shard, lead, other))
    invariant found != :apart or every done in 0..ring {
      arc_contact(shard.arcs[done], lead, other.arcs[done]) == :apart
    }

    match arc_contact(shard.arcs[ring], lead, other.arcs[ring]) {
      :clash => return :clash
      :agreed => found = :agreed
      :apart => {}
    }
  }

  found
}

fn arc_contact(arc: Arc, lead: Tick, other: Arc) -> Contact {
  claim (result == :clash) == any tick: Tick { clash_at(arc, lead, other, tick) }
  claim (result == :apart) == not any tick: Tick { overlap_at(arc, lead, other, tick) }

  // A swing asks about 35 leads in each frame, and most arcs are nowhere near each other.
  ahead = wrapped(arc.start + lead - other.start)
  if other.spots.size <= ahead and ahead + arc.spots.size <= full_turn { return :apart }

  var found = Contact.apart
  for i in 0..min(arc.spots.size, full_turn) {
    invariant found != :clash
      and (found == :agreed) == any tick: Tick {
        wrapped(tick - lead - arc.start) < i and overlap_at(arc, lead, other, tick)
      }

    here = wrapped(arc.start + lead + i)
    (mine, theirs) = (arc.spots[i], other.spot_at(here))
    prove every tick: Tick { (wrapped(tick - lead - arc.start) == i) == (tick == here) }
    prove overlap_at(arc, lead, other, here) == (mine != nothing and theirs != nothing)
    if mine == nothing or theirs == nothing { continue }
    if mine != theirs { return :clash }
    found = :agreed
  }

  found
}
