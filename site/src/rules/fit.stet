// How two shards on the pin meet. Copies, the count and the original play no part.
import ./grid { Ring, Tick, full_turn, ring_count, wrapped }
import ./shard { Arc, Shard }
import ./spot { Spot, nothing }

pub type Contact = apart | agreed | clash

// Whether a shard that's turned `lead` ticks clockwise from another fits it. Shards that meet only
// on plain metal agree at many leads, and that isn't a fit.
pub fn fits(shard: Shard, lead: Tick, other: Shard) -> Bool {
  contact(shard, lead, other) == :agreed
    and contact(shard, wrapped(lead - 1), other) == :clash
    and contact(shard, wrapped(lead + 1), other) == :clash
}

pub fn contact(shard: Shard, lead: Tick, other: Shard) -> Contact {
  var found = Contact.apart
  for ring in 0..ring_count {
    match arc_contact(shard.arcs[ring], lead, other.arcs[ring]) {
      :clash => return :clash
      :agreed => found = :agreed
      :apart => {}
    }
  }

  found
}

fn arc_contact(arc: Arc, lead: Tick, other: Arc) -> Contact {
  // A swing asks about 35 leads in each frame, and most arcs are nowhere near each other.
  ahead = wrapped(arc.start + lead - other.start)
  if other.spots.size <= ahead and ahead + arc.spots.size <= full_turn { return :apart }

  var found = Contact.apart
  for i in 0..min(arc.spots.size, full_turn) {
    (mine, theirs) = (arc.spots[i], other.spot_at(wrapped(arc.start + lead + i)))
    if mine == nothing or theirs == nothing { continue }
    if mine != theirs { return :clash }
    found = :agreed
  }

  found
}
