// Which shards solder can join, as they lie. Nothing here reads the count or the original, so a
// false fit is as good as a true one.
import ./bench { Bench, Index, Placement, indexes }
import ./fit { clash_at, contact, fits }
import ./grid { Ring, Tick, wrapped }
import ./spot { nothing }

// How far one shard is turned clockwise from another.
pub fn lead_of(one: Placement, other: Placement) -> Tick {
  wrapped(one.pose.turn - other.pose.turn)
}

pub fn have_fit(placements: [Placement], a: Index, b: Index) -> Bool {
  require placements.size == 3

  (first, second) = (placements[min(a, b)], placements[max(a, b)])
  a != b
    and first.pose.is_pinned()
    and second.pose.is_pinned()
    and fits(first.shard.value, lead_of(first, second), second.shard.value)
}

// This is for shards that are on the pin.
pub fn have_clash(placements: [Placement], a: Index, b: Index) -> Bool {
  require placements.size == 3

  (first, second) = (placements[min(a, b)], placements[max(a, b)])
  a != b and contact(first.shard.value, lead_of(first, second), second.shard.value) == :clash
}

// Whether solder could hold just these shards together. Each has to fit another, which with only
// three makes them all one piece, and no two may clash.
pub fn can_hold(placements: [Placement], piece: [Index]) -> Bool {
  require placements.size == 3

  piece.all(a => piece.any(b => have_fit(placements, a, b)))
    and not piece.any(a => piece.any(b => have_clash(placements, a, b)))
}

// Whether a shard outside the piece in hand is fitted by one that's in it.
spec fn is_fitted(bench: Bench, other: Index) -> Bool {
  not bench.are_joined(other, bench.in_hand) and any index: Index {
    bench.are_joined(index, bench.in_hand) and have_fit(bench.placements, index, other)
  }
}

pub spec fn would_join(bench: Bench, index: Index) -> Bool {
  bench.are_joined(index, bench.in_hand)
    or any other: Index { is_fitted(bench, other) and bench.are_joined(index, other) }
}

pub spec fn is_solderable(bench: Bench) -> Bool {
  (any other: Index { is_fitted(bench, other) }) and every a: Index {
    every b: Index {
      not (would_join(bench, a) and would_join(bench, b) and have_clash(bench.placements, a, b))
    }
  }
}

// The shards that Solder would make one piece of, or none if it can't be used.
pub fn joinable(bench: Bench) -> List<Index>? {
  claim (result is not none) == is_solderable(bench)
  claim if result is some(piece) {
    can_hold(bench.placements, piece)
      and every index: Index { piece.has(index) == would_join(bench, index) }
  }

  fitted = fitted_by_hand(bench)
  if fitted.is_empty() { return none }
  piece = indexes.filter(
    index => bench.are_joined(index, bench.in_hand) or fitted.any(it => bench.are_joined(index, it))
  )
  prove every index: Index { piece.has(index) == would_join(bench, index) }
  prove every a in piece {
    any b in piece { have_fit(bench.placements, a, b) }
  } by {
    fits_another(bench, fitted[0], a)
  }

  if can_hold(bench.placements, piece) { piece } else { none }
}

fn fitted_by_hand(bench: Bench) -> List<Index> {
  claim every index: Index { result.has(index) == is_fitted(bench, index) }

  held = indexes.filter(index => bench.are_joined(index, bench.in_hand))
  indexes.filter(
    other => not held.has(other) and held.any(index => have_fit(bench.placements, index, other))
  )
}

// Each shard of a new piece has a fit, either from its old solder or from this one.
proof fn fits_another(bench: Bench, fitted: Index, a: Index) {
  require is_fitted(bench, fitted) and would_join(bench, a)
  claim any b: Index { would_join(bench, b) and have_fit(bench.placements, a, b) }

  prove every b: Index {
    have_fit(bench.placements, b, a) == have_fit(bench.placements, a, b)
  }
}

// On any bench, soldered shards are on the pin, and agree at every place where both have metal.
pub proof fn agrees_where_soldered(bench: Bench, a: Index, b: Index, ring: Ring, tick: Tick) {
  require bench.soldered.has(a) and bench.soldered.has(b)

  spec (one, two) = (bench.placements[a], bench.placements[b])
  spec mine = one.shard.value.spot_at(ring, wrapped(tick - one.pose.turn))
  spec theirs = two.shard.value.spot_at(ring, wrapped(tick - two.pose.turn))
  claim one.pose.is_pinned() and two.pose.is_pinned()
  claim mine == nothing or theirs == nothing or mine == theirs

  spec (first, second) = (bench.placements[min(a, b)], bench.placements[max(a, b)])
  prove not have_clash(bench.placements, a, b)
  prove a == b
    or not clash_at(
      first.shard.value.arcs[ring],
      lead_of(first, second),
      second.shard.value.arcs[ring],
      wrapped(tick - second.pose.turn),
    )
}

// Benches that differ only in their solder have the same verdict.
pub proof fn changes_no_verdict(bench: Bench, other: Bench) {
  require identical(other.placements, bench.placements) and other.count == bench.count
  claim other.implied_cap() == bench.implied_cap()
}

// Solder holds wherever its shards are turned to, so long as they're turned together.
pub proof fn still_holds(before: [Placement], after: [Placement], piece: [Index]) {
  require before.size == 3 and after.size == 3 and can_hold(before, piece)
  require every a in piece {
    identical(after[a].shard, before[a].shard)
      and after[a].pose.is_pinned()
      and every b in piece { lead_of(after[a], after[b]) == lead_of(before[a], before[b]) }
  }

  claim can_hold(after, piece)

  prove every a in piece { before[a].pose.is_pinned() }
  prove every a in piece {
    every b in piece {
      have_fit(after, a, b) == have_fit(before, a, b)
        and have_clash(after, a, b) == have_clash(before, a, b)
    }
  }
}
