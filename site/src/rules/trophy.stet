// What's kept of a restoration. It holds no picture, only how the shards lay, so a cap on the fence
// is built from its shards and judged again each time that it's shown.
import json { Json }
import ./bench { Bench }
import ./catalog { Model }
import ./find { Find }
import ./grid { Count, Tick }
import ./pose { Pose }
import ./room { Room }

pub data Trophy { find: Find, count: Count, turns: List<Tick> } where turns.size == 3

pub data Collection { trophies: List<Trophy> = [] }
pub Trophy is Json
pub Collection is Json

pub spec fn records(trophy: Trophy, bench: Bench) -> Bool {
  trophy.find == bench.find
    and trophy.count == bench.count
    and every index, piece in bench.pieces { trophy.turns[index] == piece.pose.turn }
}

pub fn Trophy.new(bench: Bench) -> Trophy {
  claim records(result, bench)

  Trophy { find: bench.find, count: bench.count, turns: bench.pieces.map(piece => piece.pose.turn) }
}

pub fn Trophy.laid_out(self, room: Room) -> Bench {
  claim records(self, result) and result.pieces.all(piece => piece.pose.is_pinned())

  var bench = Bench(@find, room)
  bench.count = @count
  for index, turn in @turns { bench.set_pose(index, Pose { turn }) }
  bench
}

// The cap that's built again for the fence is the one that passed.
pub proof fn gives_the_same_cap(bench: Bench, room: Room) {
  require bench.find.shards() returns _  // It does, unless memory runs out.

  spec again = Trophy(bench).laid_out(room)
  claim if bench.restoration() is some(cap) { again.restoration() == cap }

  // Both benches have the same find, and so the same metal.
  spec shards = bench.find.shards()
  prove every index in 0..3 { bench.pieces[index].shard.value == shards[index] }
}

// A trophy's braces go two deep, and this leaves room for fields that a later version may add. With
// no limit, deeply nested text would be read again for each level.
const deepest_trophy = 8

// Every trophy that can be read in a damaged save. Each pair of braces is tried by itself, so the
// text around it needn't even be JSON.
pub fn salvage(text: Str) -> Collection {
  var trophies = List<Trophy>(), starts = Deque<Int>()
  for at, byte in text.bytes {
    if byte == '{' { starts.push_back(at) }
    if starts.size > deepest_trophy { _ = starts.pop_front() }
    if byte == '}' and starts.pop_back() is some(start) {
      if json.try_decode<Trophy>(text[start..at + 1]) is some(trophy) { trophies.push(trophy) }
    }
  }

  Collection { trophies }
}

pub fn Collection.get(self, model: Model) -> Trophy? {
  @trophies.first_where(trophy => trophy.find.model == model)
}

// Each model has one nail, which holds its latest restoration.
pub fn Collection.hang(edit self, trophy: Trophy) {
  claim @get(trophy.find.model) == trophy
  claim every other in @trophies { other == trophy or (old @trophies).has(other) }
  claim every other in old @trophies {
    other.find.model == trophy.find.model or @trophies.has(other)
  }

  @trophies.retain(other => other.find.model != trophy.find.model)
  @trophies.push(trophy)
}

// With the other's trophies on the nails that are empty.
pub fn Collection.filled_from(self, other: Collection) -> Collection {
  claim every model: Model { result.get(model) == (@get(model) else other.get(model)) }

  Collection { trophies: @trophies + other.trophies.filter(it => @get(it.find.model) is none) }
}

pub fn Collection.first_missing(self) -> Model? {
  Model.all.first_where(model => @get(model) is none)
}
