import ../rules/bench { Bench }
import ../rules/find { Find }
import ../rules/grid { ring_count }
import ../rules/room { desk }
import ../rules/spot { finish_of, pack }
import ../testing/samples { pixel_of }

test "a cap's repeat is drawn clockwise all the way round, between its hole and its rim" {
  // The first half of each quarter is red, and the second is blue.
  spots = List.filled_by(630, tick => pack(if tick < 315 { :cherry } else { :navy }, 0.0, 0.0, 0.0))
  raster = of_cap(Cap { count: 4, rings: List.filled(ring_count, spots) }, 0.5)
  for (x, y) in [(100.0, 30.0), (-30.0, 100.0), (-100.0, -30.0), (30.0, -100.0)] {
    expect pixel_of(raster, x, y) is [150..=255, _, 0..=99, 255]
    expect pixel_of(raster, y, x) is [0..=99, _, 120..=255, 255]
  }

  expect pixel_of(raster, 5.0, 5.0)[3] == 0 and pixel_of(raster, 190.0, 190.0)[3] == 0
}

test "a slope is lit by the way that it faces on the bench" {
  slope = pack(:satin, 0.5, 0.0, 0.0)
  expect lit(slope, 0.0, -1.0).r > lit(slope, 0.0, 1.0).r
  expect lit(slope, 0.0, 1.0) == lit(pack(:satin, 0.0, 0.5, 0.0), 1.0, 0.0)
}

test "a shard is drawn just where it can be picked up" {
  placement = Bench(Find { model: :desert_star }, desk).placements[each(0..3)]
  raster = of_shard(placement, 1.0)
  for row in 0..raster.height by 5 {
    for column in 0..raster.width by 5 {
      point = raster.corner + Point { x: F64(column) + 0.5, y: F64(row) + 0.5 }
      spot = Pose { turn: placement.pose.turn }.spot_under(placement.shard.value, point)
      expect pixel_of(raster, point.x, point.y)[3] == if spot == nothing { 0 } else { 255 }
    }
  }
}
