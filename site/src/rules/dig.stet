// Digs up a model's next find. About one break in a thousand makes a poor puzzle, since its
// shards overlap on too little of the pattern, so those are passed over.
import ./bench { Bench }
import ./find { Find }
import ./latch { locks }
import ./room { Room }
import ./search { has_one_answer, passes_only_at_answer }
import ./shard { Shard }
import ./solution { is_solved }

pub fn next_find(after: Find, room: Room) -> Bench {
  claim result.find.model == after.model and is_fair(result)

  var find = after
  loop {
    find.edition = find.edition +% 1
    bench = Bench(find, room)
    if is_fair(bench) { return bench }
  }
}

// Whether the find has one answer, at which both of the other shards catch on shard 1.
pub fn is_fair(bench: Bench) -> Bool {
  (shards, count) = (metal_of(bench), bench.find.story().count)
  has_one_answer(shards, count) and [0, 2].all(index => locks(shards[index], 0, shards[1], count))
}

fn metal_of(bench: Bench) -> List<Shard> { bench.placements.map(it => it.shard.value) }

// Whatever the player does to a fair find, it passes only in step at the original's count.
pub proof fn passes_only_when_solved(start: Bench, played: Bench) {
  require start.find.shards() returns _  // It does, unless memory runs out.
  require is_fair(start)
  require played.find == start.find
  claim if played.implied_cap() returns some(_) { is_solved(played) }

  if played.implied_cap() returns some(_) {
    passes_only_at_answer(
      metal_of(start),
      start.find.story().count,
      played.as_placed(),
      played.placements.map(it => it.pose.turn),
      played.count,
    )
  }
}
