// Shards and benches that several files of tests start from.
import ../picture/raster { Raster }
import ../rules/bench { Bench, Index }
import ../rules/find { Find }
import ../rules/grid { ring_count, wrapped }
import ../rules/pose { Pose }
import ../rules/room { desk }
import ../rules/shard { Arc, Shard }
import ../rules/spot { Spot }

pub const star = Find { model: :desert_star }

// A plain slice, which reaches from the hub to the ring `rings`.
pub fn plain(start: Int, ticks: Int, spot: Spot, rings: Int = ring_count) -> Shard {
  Shard {
    arcs: List.filled_by(ring_count, ring => Arc {
      start,
      spots: List.filled(if ring < rings { ticks } else { 0 }, spot),
    }),
  }
}

// The red, green, blue and opacity at a point of the bench.
pub fn pixel_of(raster: Raster, x: F64, y: F64) -> List<Int> {
  column = ((x - raster.corner.x) * raster.scale).to_int_clamped()
  row = ((y - raster.corner.y) * raster.scale).to_int_clamped()
  List.filled_by(4, part => Int(raster.bytes[(row * raster.width + column) * 4 + part]))
}

// The outer shards are pinned at these leads from the middle one, and the copies are off.
pub fn at_leads(find: Find, left: Int, right: Int) -> Bench {
  var bench = Bench(find, desk)
  bench.has_copies = false
  for index, lead in [left, 0, right] { bench.set_pose(index, Pose { turn: wrapped(100 + lead) }) }
  bench
}

pub fn leads(bench: Bench) -> (Int, Int) {
  turns = bench.placements.map(it => it.pose.turn - bench.placements[1].pose.turn)
  (wrapped(turns[0] + 1260) - 1260, wrapped(turns[2] + 1260) - 1260)
}

pub fn soldered_by(take bench: Bench, in_hand: Index) -> Bench {
  bench.in_hand = in_hand
  bench.solder()
  bench
}

// Every shard is where it was in the original.
pub fn solved(find: Find) -> Bench {
  var bench = Bench(find, desk)
  bench.count = find.story().count
  for index in 0..3 { bench.set_pose(index, Pose {}) }
  bench
}
