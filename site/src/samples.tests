// Helpers that several files of tests share.
import ./picture/raster { Raster }
import ./rules/bench { Bench }
import ./rules/find { Find }
import ./rules/grid { ring_count }
import ./rules/pose { Pose }
import ./rules/room { desk }
import ./rules/shard { Arc, Shard }
import ./rules/spot { Spot }

// A plain slice, which reaches from the hub to the ring `rings`.
pub fn plain(start: Int, ticks: Int, spot: Spot, rings: Int = ring_count) -> Shard {
  Shard {
    arcs: List.filled_by(ring_count, ring => Arc {
      start,
      spots: List.filled(if ring < rings { ticks } else { 0 }, spot),
    }),
  }
}

// The red, green, blue and opacity at a point of the bench.
pub fn pixel_of(raster: Raster, x: F64, y: F64) -> List<Int> {
  column = ((x - raster.corner.x) * raster.scale).to_int_clamped()
  row = ((y - raster.corner.y) * raster.scale).to_int_clamped()
  List.filled_by(4, part => Int(raster.bytes[(row * raster.width + column) * 4 + part]))
}

// Every shard is where it was in the original.
pub fn solved(find: Find) -> Bench {
  var bench = Bench(find, desk)
  bench.count = find.story().count
  for index in 0..3 { bench.set_pose(index, Pose {}) }
  bench
}
