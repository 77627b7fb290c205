// What the collector suggests when asked. This peeks at the answer, but it only ever makes words
// and chalk marks.
import ./bench { Bench, Index }
import ./grid { Tick, repeat_width, wrapped }
import ./solution { are_in_step, is_solved }

pub type Hint = center(Index) | more | fewer | swing(Index)

pub fn next_step(bench: Bench) -> Hint? {
  claim (result is none) == is_solved(bench)

  if bench.pile().last_where(index => not bench.pieces[index].pose.is_pinned()) is some(loose) {
    return :center(loose)
  }

  answer = bench.find.story().count
  if bench.count != answer {
    return if bench.count < answer { :more } else { :fewer }
  }

  for index in 0..3 {
    if matching_turn(bench, index) != bench.pieces[index].pose.turn { return :swing(index) }
  }

  none
}

// The nearest turn at which a shard is in step with shard 1.
pub fn matching_turn(bench: Bench, index: Index) -> Tick {
  spec anchor = bench.pieces[1].pose.turn
  spec own = bench.pieces[index].pose.turn
  claim are_in_step(result, anchor, bench.count)
  claim (result == own) == are_in_step(own, anchor, bench.count)

  width = repeat_width(bench.count)
  turn = bench.pieces[index].pose.turn
  wrapped(turn + (bench.pieces[1].pose.turn - turn + width / 2).floor_mod(width) - width / 2)
}
