import ../testing/samples { solved }
import ./room { desk }
import ./pose { Pose }

const daisy = Find.numbered(:daisy, 4)

test "a saved trophy gives the same cap again" {
  var bench = solved(daisy)
  for index in 0..3 {
    bench.set_pose(index, Pose { turn: 77 + index * grid.repeat_width(bench.count) })
  }

  trophy = Trophy(Arrangement(bench), Moment.from_seconds(100))
  saved = json.decode<Collection>(json.encode(Collection { trophies: [trophy] }))
  expect bench.implied_cap() is not none
  expect saved.trophies[0].arrangement().laid_out(desk).implied_cap() == bench.implied_cap()
}

test "a new find takes its model's nail, and leaves the others" {
  star = Trophy { find: Find { model: :desert_star }, count: 5, turns: [0, 0, 0] }
  var collection = Collection { trophies: [Trophy { ..star, find: Find { model: :daisy } }, star] }
  collection.hang(Trophy { ..star, find: daisy })
  expect collection.trophies.map(it => it.find) == [star.find, daisy]
  expect collection.first_missing() == :crosstown
}

test "whatever text lies between them, each whole trophy is salvaged" (
  entries: List<(Text, Trophy)>,
  ending: Text,
) {
  text = entries.map(((junk, trophy)) => junk + json.encode(trophy)).join("") + ending
  expect salvage(text).trophies == entries.map(((_, trophy)) => trophy)
}

test "a save that's cut short anywhere loses just the trophies that were cut" {
  trophies = List.filled_by(3, turn => Trophy { find: daisy, count: 5, turns: [0, 0, turn] })
  text = json.encode(Collection { trophies })
  for size in 0..=text.size {
    left = text.first_bytes(size)
    expect salvage(left).trophies == trophies.filter(it => left.contains(json.encode(it)))
  }
}

test "of two caps for one nail the later stays, and in a tie the one that was there" {
  at = Moment.from_seconds(100)
  star = Trophy { find: Find { model: :desert_star }, count: 5, turns: [0, 0, 0], hung_at: at }
  first = Trophy { ..star, find: daisy }
  (gap, is_replaced) = each((-1ms, false), (0ms, false), (1ms, true))
  second = Trophy { ..first, count: 6, hung_at: at + gap }
  merged = Collection { trophies: [star, first] }.updated_by(Collection { trophies: [second] })
  expect merged.trophies == [star, if is_replaced { second } else { first }]
}
