import ./catalog { Model }
import ./find { Find }
import ./point { Point }
import ./room { desk }

test "following the hints restores any find" {
  set_time_limit(2m)
  var bench = Bench(Find { model: Model.all[each(0..9)], edition: each(0, 6, 500) }, desk)
  for _ in 0..12 {
    match next_step(bench) else break {
      :center(index) => bench.slide(index, Point {}, desk)
      :more => bench.count += 1
      :fewer => bench.count -= 1
      :swing(index) => bench.swing(index, matching_turn(bench, index))
    }
  }

  expect next_step(bench) is none and bench.restoration() is not none
}
