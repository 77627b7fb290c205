import ./grid { Count, full_turn, repeat_width, ring_count }

fn in_first_ring(arc: Arc) -> Shard {
  Shard { arcs: List.filled_by(ring_count, ring => if ring == 0 { arc } else { Arc {} }) }
}

fn covers(arcs: [Arc], width: Int) -> List<Cover> {
  band = Band(arcs.map(in_first_ring), 0, width)
  List.filled_by(width, cell => band.cover(cell))
}

test "a cell is a gap, has one copy, or has several that agree or clash" {
  arcs = [Arc { start: 0, spots: [1, 2, 3] }, Arc { start: 5, spots: [2, 9] }]
  expect covers(arcs, 4) == [:single, :agreed, :clash, :gap]
}

test "a shard that's wider than a repeat is compared with its own copy" {
  expect covers([Arc { spots: [1, 2, 3, 1, 7] }], 3) == [:agreed, :clash, :single]
}

test "two copies that agree don't outvote a third, wherever it comes" {
  expect covers([Arc { spots: each([1, 1, 2], [1, 2, 1], [2, 1, 1]) }], 1) == [:clash]
}

type Few = u32 where it <= 2

test "matches laying every copy around the whole ring" (runs: [(i8, List<Few>)], count: Count) {
  arcs = runs.map(((start, spots)) => Arc {
    start: Int(start).floor_mod(full_turn),
    spots: spots.map(it => u32(it)),
  })

  width = repeat_width(count)
  var piles = List.filled(full_turn, List<Spot>())
  for arc in arcs {
    for turn in 0..count {
      for i, spot in arc.spots {
        if spot != nothing { piles[(arc.start + i + turn * width) % full_turn].push(spot) }
      }
    }
  }

  found = covers(arcs, width)
  for tick, pile in piles {
    expected: Cover = match pile {
      [] => :gap
      [_] => :single
      else => if pile.all(spot => spot == pile[0]) { :agreed } else { :clash }
    }

    expect found[tick % width] == expected
  }
}
