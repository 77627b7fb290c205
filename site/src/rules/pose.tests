import ./find { Find }

test "a loose shard puts all of itself that's over the turntable on the grid, and no more" {
  shard = Find { model: :party_line }.shards()[each(0, 2)]
  center = each(
    Point { x: 0.5 },
    Point { x: -90.0, y: 60.0 },
    Point { x: 130.0, y: -150.0 },
    Point { x: 900.0 },
  )
  pose = Pose { center, turn: 700 }
  seen = placed(shard, Outline(shard), pose)
  for ring in 0..ring_count by 7 {
    for tick in 0..full_turn {
      expect seen.spot_at(ring, tick) == pose.spot_under(shard, point_at(radius_of(ring), tick))
    }
  }
}

test "a pose turns a shard clockwise, and then moves it" {
  shard = Shard { arcs: List.filled_by(ring_count, ring => Arc { spots: [u32(ring + 1)] }) }
  pose = Pose { center: Point { x: 30.0, y: -10.0 }, turn: 630 }
  expect (pose.place(Point { x: 100.5 }) - Point { x: 30.0, y: 90.5 }).length() < 0.001
  expect pose.spot_under(shard, Point { x: 30.0, y: 90.5 }) == 85
  expect pose.spot_under(shard, Point { x: 30.0, y: -110.5 }) == nothing
}

type Offset = Int where -400 <= it <= 400

test "a loose shard's spots are found where it's drawn, and none is left off the grid" (
  find: Find,
  turn: Tick,
  x: Offset,
  y: Offset,
) {
  set_time_limit(2m)
  pose = Pose { center: Point { x: F64(x) + 0.25, y: F64(y) }, turn }
  directions = List.filled_by(full_turn, tick => point_at(1.0, tick))
  for shard in find.shards() {
    seen = placed(shard, Outline(shard), pose)
    for ring in turn % 16..ring_count by 16 {
      for tick, direction in directions {
        point = direction * radius_of(ring)
        expect pose.spot_under(shard, pose.place(point)) == shard.spot_at(ring, tick)
        expect seen.spot_at(ring, tick) == pose.spot_under(shard, point)
      }
    }
  }
}
