// What's kept of an unfinished bench. Like a trophy, it holds no metal and no verdict.
import json { Json }
import ./bench { Bench, Index }
import ./dig { is_fair }
import ./find { Find }
import ./grid { Count }
import ./pose { Pose }
import ./room { Room }
import ./solder { can_hold }

// `room` is the one that the shards were laid in. `soldered` holds any numbers, so that solder on
// a shard that isn't there costs only the solder.
pub data Draft {
  find: Find,
  count: Count,
  poses: List<Pose>,
  in_hand: Index,
  room: Room,
  has_copies: Bool = true,
  soldered: List<Int> = [],
} where poses.size == 3 and poses.all(pose => pose.center.length().is_finite())

pub Draft is Json { is_saved = true }

// This leaves out the solder, which may not hold.
pub spec fn describes(draft: Draft, bench: Bench) -> Bool {
  draft.find == bench.find
    and draft.count == bench.count
    and draft.in_hand == bench.in_hand
    and draft.has_copies == bench.has_copies
    and every index, placement in bench.placements { identical(draft.poses[index], placement.pose) }
}

pub fn Draft.new(bench: Bench, room: Room) -> Draft {
  claim describes(result, bench) and identical(result.room, room)
  claim result.solder() == bench.soldered

  Draft {
    find: bench.find,
    count: bench.count,
    poses: bench.placements.map(it => it.pose),
    in_hand: bench.in_hand,
    room,
    has_copies: bench.has_copies,
    soldered: bench.soldered.map(index => Int(index)),
  }
}

// The soldered shards, or none if one of them isn't there.
fn Draft.solder(self) -> List<Index>? {
  if @soldered.all(index => 0 <= index < 3) { @soldered.map(index => Index(index)) } else { none }
}

// The bench in its own room, or none if digging would pass over its find.
pub fn Draft.laid_out(self) -> Bench? {
  claim if result is some(bench) { describes(self, bench) }
  claim if result is some(bench) {
    if @solder() is some(piece) and can_hold(bench.placements, piece) {
      bench.soldered == piece
    } else {
      bench.soldered.is_empty()
    }
  }

  claim (result is not none) == is_fair(Bench(@find, @room))

  var bench = Bench(@find, @room)
  if not is_fair(bench) { return none }
  bench.count = @count
  bench.in_hand = @in_hand
  bench.has_copies = @has_copies
  for index, pose in @poses { bench.set_pose(index, pose) }
  if @solder() is some(piece) { bench.resolder(piece) }
  bench
}

// The bench that comes back has the metal, the solder and the verdict of the one that was left.
pub proof fn gives_the_same_verdict(bench: Bench, room: Room) {
  require bench.find.shards() returns _  // It does, unless memory runs out.

  claim if Draft(bench, room).laid_out() returns some(again) {
    again.implied_cap() == bench.implied_cap()
      and again.soldered == bench.soldered
      and every index in 0..3 {
        again.placements[index].shard.value == bench.placements[index].shard.value
      }
  }

  spec shards = bench.find.shards()
  prove every index in 0..3 { bench.placements[index].shard.value == shards[index] }
}
