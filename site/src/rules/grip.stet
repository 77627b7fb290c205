// One drag. A loose shard slides, and a pinned one swings round the pin until it's pulled off,
// which solder prevents.
import ./bench { Bench, Index, moves_only }
import ./grid { Tick, hole_radius, point_at, rim_radius, tick_toward, wrapped }
import ./point { Point }
import ./pose { Pose }
import ./room { Room }

const pull_off_radius = rim_radius + 60.0

// Each says where the shard was taken hold of, measured from its center.
type Motion = sliding(offset: Point) | swinging(radius: F64, tick: Tick)

pub type Grip { index: Index, before: Pose, motion: Motion }

// Picks up the top shard at this point, if there is one.
pub fn grab(edit bench: Bench, point: Point) -> Grip? {
  claim bench.find == old bench.find and bench.count == old bench.count
  claim identical(bench.placements, old bench.placements)
  claim bench.has_copies == old bench.has_copies and bench.soldered == old bench.soldered
  claim if result is some(grip) {
    grip.index == bench.in_hand and identical(grip.before, bench.placements[grip.index].pose)
  }

  index = try bench.shard_at(point)
  bench.in_hand = index
  pose = bench.placements[index].pose
  motion: Motion = if pose.is_pinned() {
    :swinging(point.length(), wrapped(tick_toward(point.x, point.y) - pose.turn))
  } else {
    :sliding(point - pose.center)
  }

  Grip { index, before: pose, motion }
}

pub fn Grip.drag(edit self, edit bench: Bench, point: Point, room: Room) {
  claim moves_only(old bench, bench, @index)
  claim @index == old @index and identical(@before, old @before)

  is_pulled_off = point.length() > pull_off_radius and not bench.is_soldered(@index)
  if @motion is :swinging(radius, tick) and is_pulled_off {
    @motion = :sliding(point_at(radius, tick + bench.placements[@index].pose.turn))
  }

  match @motion {
    :sliding(offset) => bench.slide(@index, point - offset, room)
    :swinging(_, tick) => {
      // Over the pin, the least move would whip the shard round.
      if point.length() > hole_radius {
        bench.swing(@index, wrapped(tick_toward(point.x, point.y) - tick))
      }
    }
  }
}

// Whether a pointer here would pull the shard off the pin, but for its solder.
pub fn Grip.strains_solder(self, bench: Bench, point: Point) -> Bool {
  bench.is_soldered(@index) and point.length() > pull_off_radius
}

// Puts the shard back where it was picked up, with whatever is soldered to it.
pub fn Grip.cancel(self, edit bench: Bench) {
  claim moves_only(old bench, bench, @index) and identical(bench.placements[@index].pose, @before)

  bench.set_pose(@index, @before)
}

// However a piece has been swung, turning one of its shards back turns all of them back.
pub proof fn cancels_all(before: Bench, after: Bench, moved: Index) {
  require moves_only(before, after, moved)
  require identical(after.placements[moved].pose, before.placements[moved].pose)
  claim every index in 0..3 {
    after.placements[index].pose.turn == before.placements[index].pose.turn
  }
}
