import ./find { Find }
import ./catalog
import ./latch

fn in_first_ring(start: Int, spots: [Spot]) -> Shard {
  arc = Arc { start: wrapped(start), spots }
  Shard { arcs: List.filled_by(ring_count, ring => if ring == 0 { arc } else { Arc {} }) }
}

fn fitting_leads(shard: Shard, other: Shard) -> List<Int> {
  List.filled_by(full_turn, lead => lead).filter(lead => fits(shard, lead, other))
}

test "shards fit where they overlap and agree, and would clash a tick to either side" {
  start = each(0, -2, 700)
  expect fitting_leads(in_first_ring(start, [3, 4, 5]), in_first_ring(start, [1, 2, 3, 4])) == [2]
}

test "plain metal is no fit, and nor is an overlap that a tick would part" {
  expect fitting_leads(in_first_ring(0, [1, 1, 1]), in_first_ring(0, [1, 1, 1])) == []
  expect fitting_leads(in_first_ring(0, [3, 4]), in_first_ring(0, [1, 2, 3])) == []
}

test "a shard that only fills a notch in another doesn't fit it" {
  (tooth, notch) = (in_first_ring(1, [5]), in_first_ring(0, [1, nothing, 2]))
  expect [2519, 0, 1].map(lead => contact(tooth, lead, notch)) == [:clash, :apart, :clash]
  expect not fits(tooth, 0, notch)
}

type Few = u32 where it <= 2

test "matches comparing every tick" (one: (i8, List<Few>), two: (i8, List<Few>), miss: i8) {
  shard = in_first_ring(one.0, one.1.map(it => u32(it)))
  other = in_first_ring(two.0, two.1.map(it => u32(it)))
  lead = wrapped(Int(two.0) - one.0 + miss % 12)
  turned = shard.turned(lead)
  overlap = List
    .filled_by(full_turn, tick => (turned.spot_at(0, tick), other.spot_at(0, tick)))
    .filter(((mine, theirs)) => mine != nothing and theirs != nothing)
  expected: Contact = if overlap.is_empty() {
    :apart
  } else if overlap.all(((mine, theirs)) => mine == theirs) {
    :agreed
  } else {
    :clash
  }

  expect contact(shard, lead, other) == expected
    and contact(other, wrapped(-lead), shard) == expected
}

test "a No. 1's outer shards fit the middle one as they lay in the cap" {
  set_time_limit(2m)
  shards = Find { model: catalog.Model.all[each(0..9)] }.shards()
  expect fits(shards[0], 0, shards[1]) and fits(shards[2], 0, shards[1])
}

test "matching a copy isn't a fit, but a false fit is one" {
  star = Find { model: :desert_star }.shards()
  expect latch.locks(star[0], wrapped(-504), star[1], 5)
    and not fits(star[0], wrapped(-504), star[1])
  wire = Find { model: :basket }.shards()
  expect fits(wire[2], 180, wire[1])
}
