import ./shard { Arc }

// A slice of a pattern with five repeats, in which each spot of a repeat is different.
fn slice(from: Int, to: Int, turn: Int = 0) -> Shard {
  Shard {
    arcs: List.filled_by(ring_count, ring => Arc {
      start: from + turn,
      spots: List.filled_by(to - from, i => u32(1000 * ring + (from + i) % 504 + 1)),
    }),
  }
}

test "shards from different repeats make the whole pattern" {
  cap = restore([slice(0, 200), slice(684, 904), slice(1400, 1512)], 5) else panic("it should pass")
  expect cap.spot_at(0, 0) == 1
    and cap.spot_at(3, 505) == 3002
    and cap.spot_at(239, 2519) == 239_504
}

test "the cap is turned as the shards are" {
  cap = restore([slice(0, 300, turn: 7), slice(250, 504, turn: 7)], 5) else panic("it should pass")
  expect cap.spot_at(0, 7) == 1 and cap.spot_at(0, 6) == 504
}

test "a gap of one tick fails" { expect restore([slice(0, 200), slice(201, 504)], 5) is none }

test "a shard that's one tick out fails" {
  expect restore([slice(0, 300), slice(250, 520, turn: 1)], 5) is none
}

test "one wrong spot in the last ring fails" {
  var scratched = slice(0, 510)
  expect restore([scratched], 5) is not none
  scratched.arcs[ring_count - 1].spots[509] = 1
  expect restore([scratched], 5) is none
}

test "a wrong count fails" {
  expect restore([slice(0, 520)], each(3, 4, 6, 7, 8, 9, 10)) is none
}

test "an empty turntable fails" { expect restore([], 5) is none }
