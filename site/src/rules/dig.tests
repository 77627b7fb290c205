import ./catalog { Model }
import ./pose { Pose }
import ./room { desk }
import ./search { possible_leads }

fn daisy(edition: u16) -> Find { Find { model: :daisy, edition } }

test "a break that also passes at a wrong count is passed over" {
  var bench = Bench(daisy(507), desk)
  leads = possible_leads(metal_of(bench), 3)[0]
  bench.count = 3
  for index, turn in [leads.first, 0, leads.last] { bench.set_pose(index, Pose { turn }) }
  expect bench.find.story().count == 4 and bench.restoration() is not none

  expect next_edition(daisy(506), desk).find == daisy(508)
}

test "a break with a shard that doesn't catch at its chalk outline is passed over" {
  shards = daisy(393).shards()
  expect [0, 2].any(index => not locks(shards[index], 0, shards[1], 3))
  expect next_edition(daisy(392), desk).find == daisy(394)
}

test "fair editions come in order, and start again after the last" {
  model = Model.all[each(0..9)]
  expect next_edition(Find { model }, desk).find == Find { model, edition: 1 }
  expect next_edition(Find { model, edition: 65535 }, desk).find == Find { model }
}
