// Which shards solder can join, as they lie. Nothing here sees the count or the original, so a
// false fit is as good as a true one.
import ./bench { Index, Piece }
import ./fit { contact, fits }
import ./grid { Tick, wrapped }

// How far one shard is turned clockwise from another.
pub fn lead_of(piece: Piece, other: Piece) -> Tick { wrapped(piece.pose.turn - other.pose.turn) }

pub fn have_fit(pieces: [Piece], a: Index, b: Index) -> Bool {
  require pieces.size == 3

  (first, second) = (pieces[min(a, b)], pieces[max(a, b)])
  a != b
    and first.pose.is_pinned()
    and second.pose.is_pinned()
    and fits(first.shard.value, lead_of(first, second), second.shard.value)
}

// This is for shards that are on the pin.
pub fn have_clash(pieces: [Piece], a: Index, b: Index) -> Bool {
  require pieces.size == 3

  (first, second) = (pieces[min(a, b)], pieces[max(a, b)])
  a != b and contact(first.shard.value, lead_of(first, second), second.shard.value) == :clash
}

// Whether solder could hold just these shards together. Each has to fit another, which with only
// three makes them all one piece, and no two may clash.
pub fn can_hold(pieces: [Piece], group: [Index]) -> Bool {
  require pieces.size == 3

  group.all(a => group.any(b => have_fit(pieces, a, b)))
    and not group.any(a => group.any(b => have_clash(pieces, a, b)))
}
