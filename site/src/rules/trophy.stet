// What's kept of a restoration: its arrangement, and when it was hung. It holds no picture, so a
// cap on the fence is built from its shards and judged again each time that it's shown.
import json { Json }
import ./arrangement { Arrangement }
import ./bench { Bench }
import ./catalog { Model }
import ./find { Find }
import ./grid { Count, Tick }
import ./room { Room }

// `hung_at` settles which of two tabs' caps keeps a nail. An older save has no times. The other
// fields repeat an Arrangement's, since saves have them side by side with the time.
pub data Trophy { find: Find, count: Count, turns: List<Tick>, hung_at: Moment = Moment.epoch() }
  where turns.size == 3

pub data Collection { trophies: List<Trophy> = [] }
pub Trophy is Json
pub Collection is Json

pub fn Trophy.new(arrangement: Arrangement, hung_at: Moment) -> Trophy {
  Trophy { find: arrangement.find, count: arrangement.count, turns: arrangement.turns, hung_at }
}

pub fn Trophy.arrangement(self) -> Arrangement {
  Arrangement { find: @find, count: @count, turns: @turns }
}

// The cap that's built again for the fence is the one that passed.
pub proof fn gives_the_same_cap(bench: Bench, hung_at: Moment, room: Room) {
  require bench.find.shards() returns _  // It does, unless memory runs out.

  spec again = Trophy(Arrangement(bench), hung_at).arrangement().laid_out(room)
  claim if bench.implied_cap() is some(cap) { again.implied_cap() == cap }

  // Both benches have the same find, and so the same metal.
  spec shards = bench.find.shards()
  prove every index in 0..3 { bench.placements[index].shard.value == shards[index] }
}

// A trophy's braces go two deep, and this leaves room for fields that a later version may add. With
// no limit, deeply nested text would be read again for each level.
const deepest_trophy = 8

// Every trophy that can be read in a damaged save. Each pair of braces is tried by itself, so the
// text around it needn't even be JSON.
pub fn salvage(text: Str) -> Collection {
  var trophies = List<Trophy>(), starts = Deque<Int>()
  for at, byte in text.bytes {
    if byte == '{' { starts.push_back(at) }
    if starts.size > deepest_trophy { _ = starts.pop_front() }
    if byte == '}' and starts.pop_back() is some(start) {
      if json.try_decode<Trophy>(text[start..at + 1]) is some(trophy) { trophies.push(trophy) }
    }
  }

  Collection { trophies }
}

pub fn Collection.get(self, model: Model) -> Trophy? {
  @trophies.first_where(trophy => trophy.find.model == model)
}

// Each model has one nail, which holds its latest restoration.
pub fn Collection.hang(edit self, trophy: Trophy) {
  claim @get(trophy.find.model) == trophy
  claim every other in @trophies { other == trophy or (old @trophies).has(other) }
  claim every other in old @trophies {
    other.find.model == trophy.find.model or @trophies.has(other)
  }

  @trophies.retain(other => other.find.model != trophy.find.model)
  @trophies.push(trophy)
}

// The time to give a new cap. It's after any that's on its nail, even if the clock was put back.
pub fn Collection.time_for(self, model: Model, now: Moment) -> Moment {
  latest = @trophies.filter(it => it.find.model == model).map(it => it.hung_at).max()
  if latest is some(time) { max(now, time + 1ms) } else { now }
}

// With each of the other's trophies that's later than all on its nail, in their place.
pub fn Collection.updated_by(self, other: Collection) -> Collection {
  claim every kept in result.trophies { @trophies.has(kept) or other.trophies.has(kept) }

  // No cap is lost, except to a later one of its model. In a tie, the one that's here stays.
  claim every mine in @trophies {
    result.trophies.has(mine) or any kept in result.trophies {
      kept.find.model == mine.find.model and kept.hung_at > mine.hung_at
    }
  }

  claim every theirs in other.trophies {
    result.trophies.has(theirs) or any kept in result.trophies {
      kept.find.model == theirs.find.model and kept.hung_at >= theirs.hung_at
    }
  }

  later = other.trophies.filter(theirs => {
    @trophies.all(mine => not share_a_nail(mine, theirs) or mine.hung_at < theirs.hung_at)
  })

  Collection {
    trophies: @trophies.filter(mine => not later.any(theirs => share_a_nail(mine, theirs))) + later,
  }
}

fn share_a_nail(a: Trophy, b: Trophy) -> Bool { a.find.model == b.find.model }

// With the other's trophies on the nails that are empty.
pub fn Collection.filled_from(self, other: Collection) -> Collection {
  claim every model: Model { result.get(model) == (@get(model) else other.get(model)) }

  Collection { trophies: @trophies + other.trophies.filter(it => @get(it.find.model) is none) }
}

pub fn Collection.first_missing(self) -> Model? {
  Model.all.first_where(model => @get(model) is none)
}
