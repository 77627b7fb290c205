import ../samples { solved }
import ./point { Point }
import ./room { desk }

test "a draft that has been through JSON gives the same bench, to the last digit" {
  var bench = Bench(Find { model: :jetstream, edition: 2 }, Room(391.5, 507.25))
  bench.slide(0, Point {}, desk)
  bench.slide(1, Point { x: 100.0 / 3.0, y: -0.1 }, desk)
  (bench.count, bench.in_hand, bench.has_copies) = (9, 2, false)
  expect json.decode<Draft>(json.encode(Draft(bench, desk))).laid_out() == bench
}

test "a draft of an edition that digging passes over gives no bench" {
  (edition, is_kept) = each((506, true), (507, false), (393, false))
  draft = Draft(solved(Find { model: :daisy, edition: u16(edition) }), desk)
  expect (draft.laid_out() is not none) == is_kept
}

test "a draft whose shard is at no real place can't be read" {
  var bench = solved(Find { model: :daisy })
  bench.set_pose(0, Pose { center: Point { x: 77.5 } })
  text = json.encode(Draft(bench, desk))
  expect json.try_decode<Draft>(text) is not none
  expect json.try_decode<Draft>(
    text.replace("77.5", each("NaN", `"NaN"`, `"Infinity"`, "1e999", "null"))
  ) is none
}
