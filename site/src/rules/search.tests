// A slice of a pattern that repeats every `width` ticks, in which each spot of a repeat is
// different.
fn slice(from: Tick, to: Int, width: Int) -> Shard {
  spots = List.filled_by(to - from, i => u32((from + i) % width + 1))
  Shard { arcs: List.filled(ring_count, Arc { start: from, spots }) }
}

test "shards that overlap on a rich pattern have one answer" {
  shards = [slice(0, 180, 504), slice(170, 350, 504), slice(340, 514, 504)]
  expect has_one_answer(shards, 5) and not has_one_answer(shards, 6)
}

test "a pattern that comes twice in each repeat has another answer" {
  expect not has_one_answer([slice(0, 180, 252), slice(170, 350, 252), slice(340, 514, 252)], 5)
}

test "a wrong count that passes only at other turns is found" {
  // End to end, in either order, these just fill a quarter of a turn.
  shards = [slice(0, 210, 504), slice(170, 380, 504), slice(340, 550, 504)]
  expect restore(shards, 4) is none and not has_one_answer(shards, 5)
  found = possible_leads(shards, 4)
  expect found == [Leads { first: 380, last: 250 }, Leads { first: 590, last: 40 }]
  for leads in found {
    expect restore([shards[0].turned(leads.first), shards[1], shards[2].turned(leads.last)], 4)
      is not none
  }
}
