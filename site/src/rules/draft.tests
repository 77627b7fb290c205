import ../testing/samples { at_leads, soldered_by, solved, star }
import ./point { Point }
import ./room { desk }

test "a draft that has been through JSON gives the same bench, to the last digit" {
  var bench = Bench(Find.numbered(:jetstream, 3), Room(391.5, 507.25))
  bench.slide(0, Point {}, desk)
  bench.slide(1, Point { x: 100.0 / 3.0, y: -0.1 }, desk)
  (bench.count, bench.in_hand, bench.has_copies) = (9, 2, false)
  expect json.decode<Draft>(json.encode(Draft(bench, desk))).laid_out() == bench
}

test "a draft of a find that digging passes over gives no bench" {
  (number, is_kept) = each((507, true), (508, false), (394, false))
  draft = Draft(solved(Find.numbered(:daisy, number)), desk)
  expect (draft.laid_out() is not none) == is_kept
}

test "a draft whose shard is at no real place can't be read" {
  var bench = solved(Find { model: :daisy })
  bench.set_pose(0, Pose { center: Point { x: 77.5 } })
  text = json.encode(Draft(bench, desk))
  expect json.try_decode<Draft>(text) is not none
  expect json.try_decode<Draft>(
    text.replace("77.5", each("NaN", `"NaN"`, `"Infinity"`, "1e999", "null"))
  ) is none
}

test "solder comes back, and doesn't spread to a shard that has since come to fit" {
  var bench = soldered_by(at_leads(star, 0, 630), 0)
  bench.swing(2, each(100, 730))
  expect bench.soldered == [0, 1]
  expect json.decode<Draft>(json.encode(Draft(bench, desk))).laid_out() == bench
}

test "saved solder that couldn't be made as the shards lie is dropped, and the bench is kept" {
  var with_loose = at_leads(star, 0, 0)
  with_loose.set_pose(0, Pose { center: Point { x: 50.0 }, turn: 100 })
  (bench, soldered) = each(
    (at_leads(star, 100, 630), [0, 1].list()),
    (at_leads(star, -504, 630), [0, 1].list()),
    (at_leads(star, 0, 630), [0, 1, 2].list()),
    (at_leads(Find { model: :basket }, 360, 180), [0, 1, 2].list()),
    (with_loose, [0, 1].list()),
    (at_leads(star, 0, 0), [1].list()),
    (at_leads(star, 0, 0), [1, 1].list()),
    (at_leads(star, 0, 0), [0, 1, 3].list()),
  )
  text = json.encode(Draft { ..Draft(bench, desk), soldered })
  expect json.decode<Draft>(text).laid_out() == bench
}
