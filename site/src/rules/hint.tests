import ../testing/samples { at_leads, soldered_by }
import ./catalog { Model }
import ./find { Find }
import ./point { Point }
import ./pose { Pose }
import ./room { desk }
import ./fit
import ./restoration

fn follow_hints(edit bench: Bench) {
  for _ in 0..16 {
    match next_step(bench) else break {
      :center(index) => bench.slide(index, Point {}, desk)
      :unsolder => bench.unsolder()
      :copies => bench.has_copies = true
      :more => bench.count += 1
      :fewer => bench.count -= 1
      :swing(index) => bench.swing(index, matching_turn(bench, index))
    }
  }
}

test "following the hints restores any find" {
  set_time_limit(2m)
  var bench = Bench(Find.numbered(Model.all[each(0..9)], each(1, 7, 501)), desk)
  follow_hints(edit bench)
  expect next_step(bench) is none and bench.implied_cap() is not none
}

test "hints pin first, then undo a false fit, then switch the copies on" {
  var bench = soldered_by(at_leads(Find { model: :basket }, -630, 180), 2)
  bench.send_home(0, desk)
  expect next_step(bench) == :center(0)
  bench.slide(0, Point {}, desk)
  expect next_step(bench) == :unsolder
  bench.unsolder()
  expect next_step(bench) == :copies
}

test "following the hints restores a bench with any two shards soldered at any fit" {
  set_time_limit(4m)
  find = Find { model: Model.all[each(0..9)] }
  shards = find.shards()
  pairs: List<(Index, Index, Index)> = [(0, 1, 2), (2, 1, 0), (0, 2, 1)]
  for (a, b, third) in pairs {
    for lead in 0..grid.full_turn {
      if not fit.fits(shards[a], lead, shards[b]) { continue }
      var bench = at_leads(find, 0, 0)
      bench.set_pose(a, Pose { turn: wrapped(100 + lead) })
      bench.set_pose(third, Pose { turn: 1357 })
      bench = soldered_by(bench, a)
      expect bench.soldered.size == 2
      follow_hints(edit bench)
      expect next_step(bench) is none and restoration.judge(bench) is not none
      expect bench.soldered.is_empty() == (lead % repeat_width(bench.count) != 0)
    }
  }
}
