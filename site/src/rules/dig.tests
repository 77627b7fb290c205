import ./catalog { Model }
import ./find { Number }
import ./pose { Pose }
import ./room { desk }
import ./search { possible_leads }

fn daisy(number: Number) -> Find { Find.numbered(:daisy, number) }

test "a break that also passes at a wrong count is passed over" {
  var bench = Bench(daisy(508), desk)
  leads = possible_leads(metal_of(bench), 3)[0]
  bench.count = 3
  for index, turn in [leads.first, 0, leads.last] { bench.set_pose(index, Pose { turn }) }
  expect bench.find.story().count == 4 and bench.implied_cap() is not none

  expect next_find(daisy(507), desk).find == daisy(509)
}

test "a break with a shard that doesn't catch at its chalk outline is passed over" {
  shards = daisy(394).shards()
  expect [0, 2].any(index => not locks(shards[index], 0, shards[1], 3))
  expect next_find(daisy(393), desk).find == daisy(395)
}

test "fair finds come in order, and start again after the last" {
  model = Model.all[each(0..9)]
  expect next_find(Find { model }, desk).find == Find.numbered(model, 2)
  expect next_find(Find.numbered(model, 65536), desk).find == Find { model }
}
