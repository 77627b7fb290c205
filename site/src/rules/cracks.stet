// Proposes where a cap cracks. This only has to look right, since `shatter` keeps a full repeat
// whatever is proposed.
import random { Rng }
import ./design { between }
import ./grid { ring_count }

// Which rings a shard has.
pub type Reach = whole | inner | middle | outer

// A shard's part of one ring. The shards divide a repeat by their weights, and each runs on past
// its part by `before` and `after` ticks. Those margins are where their copies will overlap.
pub data Share { weight: u16, before: u16, after: u16 }

// A shard narrows to its tip over this many rings.
const taper = 75.0

// Every shard has a good part of this ring, whatever its reach.
pub const middle_ring = ring_count / 2

// One shard's share of each ring, where a repeat is `width` ticks wide.
pub fn shares(reach: Reach, width: Int, edit rng: Rng) -> List<Share> {
  claim result.size == ring_count and 400 <= result[middle_ring].weight <= 1000

  (low, high) = tips(reach, shift: rng.float() * 16.0)

  // At the hub, a shard and its margins stay under two repeats, so half the true count leaves a
  // gap.
  margin = min(150.0, F64(width) * 0.45)
  before = zigzag(edit rng)
  after = zigzag(edit rng)
  List.filled_by(ring_count, ring => {
    fullness = (min(F64(ring) - low, high - F64(ring)) / taper).clamp(0.0, 1.0)
    Share {
      weight: whole(1000.0 * fullness),
      before: whole(margin * fullness * before[ring]),
      after: whole(margin * fullness * after[ring]),
    }
  })
}

// The rings at which a shard comes to a point, which may be off the cap.
fn tips(reach: Reach, shift: F64 = 0.0) -> (F64, F64) {
  beyond = F64(ring_count) + taper
  match reach {
    :whole => (-taper, beyond)
    :inner => (-taper, 160.0 + shift)
    :middle => (20.0 + shift, 218.0 + shift)
    :outer => (52.0 + shift, beyond)
  }
}

// A jagged line, with a value from 0.55 to 1 for each ring.
fn zigzag(edit rng: Rng) -> List<F64> {
  var line = List<F64>(), from = 0.8
  while line.size < ring_count {
    to = 0.55 + 0.45 * rng.float()
    length = 12 + rng.below(36)
    for step in 0..length { line.push(between((from, to), F64(step) / F64(length))) }
    from = to
  }

  line
}

fn whole(number: F64) -> u16 { u16(number.to_int_clamped(0, 1000)) }
