import ../samples { solved }
import ./room { desk }

const daisy = Find { model: :daisy, edition: 3 }

test "a saved trophy gives the same cap again" {
  var bench = solved(daisy)
  for index in 0..3 {
    bench.set_pose(index, Pose { turn: 77 + index * grid.repeat_width(bench.count) })
  }

  saved = json.decode<Collection>(json.encode(Collection { trophies: [Trophy(bench)] }))
  expect bench.restoration() is not none
  expect saved.trophies[0].laid_out(desk).restoration() == bench.restoration()
}

test "a new edition takes its model's nail, and leaves the others" {
  star = Trophy { find: Find { model: :desert_star }, count: 5, turns: [0, 0, 0] }
  var collection = Collection { trophies: [Trophy { ..star, find: Find { model: :daisy } }, star] }
  collection.hang(Trophy { ..star, find: daisy })
  expect collection.trophies.map(it => it.find) == [star.find, daisy]
  expect collection.first_missing() == :crosstown
}
