// What the collector suggests when asked. This peeks at the answer, but it only ever makes words
// and chalk marks.
import ./bench { Bench, Index }
import ./grid { Tick, repeat_width, wrapped }
import ./solution { are_in_step, is_solved }

pub type Hint = center(Index) | unsolder | copies | more | fewer | swing(Index)

spec fn holds_out_of_step(bench: Bench) -> Bool {
  any a in bench.soldered {
    any b in bench.soldered {
      not are_in_step(
        bench.placements[a].pose.turn,
        bench.placements[b].pose.turn,
        bench.find.story().count,
      )
    }
  }
}

pub fn next_step(bench: Bench) -> Hint? {
  spec is_pinned = bench.placements.all(it => it.pose.is_pinned())
  claim (result is none) == (is_solved(bench) and bench.has_copies)
  claim (result is some(:center(_))) == not is_pinned
  claim (result == :unsolder) == (is_pinned and holds_out_of_step(bench))
  claim (result == :copies) == (is_pinned and not holds_out_of_step(bench) and not bench.has_copies)

  if bench.pile().last_where(index => not bench.placements[index].pose.is_pinned()) is some(loose) {
    return :center(loose)
  }

  answer = bench.find.story().count
  offsets = bench.soldered.map(index => bench.placements[index].pose.turn % repeat_width(answer))
  if offsets.any(offset => offset != offsets[0]) { return :unsolder }
  if not bench.has_copies { return :copies }
  if bench.count != answer {
    return if bench.count < answer { :more } else { :fewer }
  }

  for index in 0..3 {
    if matching_turn(bench, index) != bench.placements[index].pose.turn { return :swing(index) }
  }

  none
}

// The nearest turn at which a shard is in step with shard 1.
pub fn matching_turn(bench: Bench, index: Index) -> Tick {
  spec anchor = bench.placements[1].pose.turn
  spec own = bench.placements[index].pose.turn
  claim are_in_step(result, anchor, bench.count)
  claim (result == own) == are_in_step(own, anchor, bench.count)

  width = repeat_width(bench.count)
  turn = bench.placements[index].pose.turn
  wrapped(turn + (bench.placements[1].pose.turn - turn + width / 2).floor_mod(width) - width / 2)
}
