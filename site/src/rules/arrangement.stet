// How a find's three shards lie on the pin, and the count. That's all that a cap is made from, so
// two caps are the same one if their arrangements are equal.
import ./bench { Bench }
import ./find { Find }
import ./grid { Count, Tick }
import ./pose { Pose }
import ./room { Room }

pub data Arrangement { find: Find, count: Count, turns: List<Tick> } where turns.size == 3

pub spec fn records(arrangement: Arrangement, bench: Bench) -> Bool {
  arrangement.find == bench.find
    and arrangement.count == bench.count
    and every index, placement in bench.placements {
      arrangement.turns[index] == placement.pose.turn
    }
}

pub fn Arrangement.new(bench: Bench) -> Arrangement {
  claim records(result, bench)

  Arrangement {
    find: bench.find,
    count: bench.count,
    turns: bench.placements.map(it => it.pose.turn),
  }
}

pub fn Arrangement.laid_out(self, room: Room) -> Bench {
  claim records(self, result) and result.placements.all(it => it.pose.is_pinned())

  var bench = Bench(@find, room)
  bench.count = @count
  for index, turn in @turns { bench.set_pose(index, Pose { turn }) }
  bench
}
