// A find's three shards, and all that the player has chosen for them.
import random
import ./cap { Cap }
import ./find { Find }
import ./fit { fits }
import ./grid { Count, Tick, full_turn, point_at, tick_toward, wrapped }
import ./latch { catch_near, is_within_catch, locks }
import ./outline { Outline, bounds }
import ./overlay { restore }
import ./point { Point }
import ./pose { Pose, is_view_of, placed }
import ./room { Room }
import ./shard { Shard }
import ./solder { can_hold, is_solderable, joinable, lead_of, still_holds, would_join }
import ./spot { nothing }

// A shard drops onto the pin when its center comes this near.
pub const pin_reach = 13.0

// A key's step is too short to jump over the pin or a catch, but long enough to leave a catch.
const slide_step = 16.0
const swing_step = 21

pub type Index = Int where 0 <= it < 3

pub const indexes: List<Index> = [0, 1, 2]

// Shard 1's pairs come first, since it always overlaps both of the others.
const pairs: List<(Index, Index)> = [(0, 1), (1, 2), (0, 2)]

// One shard, and where it lies. A "piece" is a shard with whatever is soldered to it.
pub data Placement { shard: Frozen<Shard>, outline: Frozen<Outline>, pose: Pose }

fn Placement.turned(self, step: Int) -> Placement {
  Placement { ..self, pose: Pose { ..@pose, turn: wrapped(@pose.turn + step) } }
}

// The shard that's `in_hand` was touched last, and lies on top. Those that are `soldered` are all
// joined to each other, since three shards can't make two such pieces.
pub type Bench {
  pub readonly find: Find,
  pub readonly placements: List<Placement>,
  pub count: Count,
  pub in_hand: Index = 1,
  pub has_copies: Bool = true,
  pub readonly soldered: List<Index> = [],
} where placements.size == 3
  // Whatever is done to a bench, it has just the metal that was found, and that metal's outlines.
  claim every index, shard in @find.shards() {
    @placements[index].shard.value == shard
      and identical(@placements[index].outline.value, Outline(shard))
  }

  // Soldered shards are on the pin, and no two of them clash.
  claim can_hold(@placements, @soldered)

// Whether nothing has changed, except perhaps where the shard `moved` lies, with whatever is
// soldered to it.
pub spec fn moves_only(before: Bench, after: Bench, moved: Index) -> Bool {
  keeps_choices(before, after) and keeps_joints(before, after) and every index in 0..3 {
    index == moved
      or (before.soldered.has(moved) and before.soldered.has(index))
      or identical(after.placements[index].pose, before.placements[index].pose)
  }
}

// Whether the shards that were soldered still are, on the pin and at the same turns from each
// other.
pub spec fn keeps_joints(before: Bench, after: Bench) -> Bool {
  every a in before.soldered {
    after.soldered.has(a) and after.placements[a].pose.is_pinned() and every b in before.soldered {
      wrapped(after.placements[a].pose.turn - after.placements[b].pose.turn)
        == wrapped(before.placements[a].pose.turn - before.placements[b].pose.turn)
    }
  }
}

pub spec fn keeps_choices(before: Bench, after: Bench) -> Bool {
  after.find == before.find
    and after.count == before.count
    and after.in_hand == before.in_hand
    and after.has_copies == before.has_copies
    and after.soldered == before.soldered
}

pub fn Bench.new(find: Find, room: Room) -> Bench {
  claim never panics
  claim terminates
  claim result.find == find and result.count != find.story().count
  claim result.has_copies and result.soldered.is_empty()

  var rng = random.stream(find.seed(), 2)
  var placements = List<Placement>()
  for index, shard in find.shards() {
    outline = Outline(shard)

    // They face right, down and left, so they won't be in a heap once they're pinned.
    facing = rng.between(-170, 170) + index * full_turn / 4
    turn = wrapped(facing - tick_toward(outline.middle.x, outline.middle.y))
    pose = at_home(outline, turn, room.home(index), room)
    placements.push(Placement { shard: Frozen.of(shard), outline: Frozen.of(outline), pose })
  }

  // The count never starts out right.
  count = if find.story().count == 7 { 5 } else { 7 }
  Bench { find, placements, count }
}

// The shards from the bottom of the pile to the top.
pub fn Bench.pile(self) -> List<Index> {
  indexes.sorted_by(index => (@are_joined(index, @in_hand), index == @in_hand))
}

pub fn Bench.is_soldered(self, index: Index) -> Bool { @soldered.has(index) }

// Whether two shards move as one, which a shard does with itself.
pub fn Bench.are_joined(self, a: Index, b: Index) -> Bool {
  a == b or (@is_soldered(a) and @is_soldered(b))
}

pub fn Bench.shard_at(self, point: Point) -> Index? {
  @pile().last_where(index => {
    placement = @placements[index]
    placement.pose.spot_under(placement.shard.value, point) != nothing
  })
}

pub fn Bench.pinned_count(self) -> Int { @placements.count(it => it.pose.is_pinned()) }

// Puts a shard exactly here, with no pull from the pin or from another shard. Whatever is soldered
// to it turns with it.
pub fn Bench.set_pose(edit self, index: Index, pose: Pose) {
  require pose.is_pinned() or not @is_soldered(index)
  claim moves_only(old self, self, index) and identical(@placements[index].pose, pose)

  @turn_to(index, pose.turn)
  spec turned = @placements
  @placements[index].pose = pose
  proof still_holds(turned, @placements, @soldered)
}

fn Bench.turn_to(edit self, index: Index, turn: Tick) {
  claim moves_only(old self, self, index) and @placements[index].pose.turn == turn
  claim every other, placement in old @placements {
    identical(@placements[other].pose.center, placement.pose.center)
  }

  step = turn - @placements[index].pose.turn
  turned = indexes.map(
    other => @placements[other].turned(if @are_joined(other, index) { step } else { 0 })
  )
  prove every a in @soldered {
    every b in @soldered {
      lead_of(turned[a], turned[b]) == lead_of(@placements[a], @placements[b])
    }
  }

  proof still_holds(@placements, turned, @soldered)
  @placements = turned
}

// Moves a shard without turning it, as far as the room and any solder allow.
pub fn Bench.slide(edit self, index: Index, center: Point, room: Room) {
  claim moves_only(old self, self, index)
  claim @placements[index].pose.turn == (old @placements)[index].pose.turn

  if @is_soldered(index) { return }
  edit placement = @placements[index]
  middle = Pose { center, turn: placement.pose.turn }.place(placement.outline.middle)
  allowed = center + (room.within_reach(middle) - middle)
  placement.pose.center = if allowed.length() <= pin_reach { Point {} } else { allowed }
}

// Turns a pinned shard, with whatever is soldered to it. Any of them may catch on another.
pub fn Bench.swing(edit self, index: Index, turn: Tick) {
  claim moves_only(old self, self, index)
  claim identical(@placements[index].pose.center, (old @placements)[index].pose.center)
  claim is_within_catch(@placements[index].pose.turn, turn)

  caught = catch_near(turn, near => @pull(index, near))
  @turn_to(index, caught else turn)
}

// How strongly the others would hold a shard at this turn. With copies, an earlier pair pulls
// harder, or two shards could stick together just short of the third. Without, all fits pull alike.
fn Bench.pull(self, index: Index, turn: Tick) -> Int {
  step = turn - @placements[index].pose.turn
  var pull = 0
  for rank, (a, b) in pairs {
    if @are_joined(a, index) == @are_joined(b, index) { continue }
    if @catches(a, b, if @are_joined(a, index) { step } else { -step }) {
      pull += pairs.size - rank
    }
  }

  if @has_copies { pull } else { min(pull, 1) }
}

// Whether two shards would catch on each other, if the first were swung by `step`.
fn Bench.catches(self, a: Index, b: Index, step: Int) -> Bool {
  (mine, theirs) = (@placements[a], @placements[b])
  if not mine.pose.is_pinned() or not theirs.pose.is_pinned() { return false }
  lead = wrapped(lead_of(mine, theirs) + step)
  if @has_copies {
    locks(mine.shard.value, lead, theirs.shard.value, @count)
  } else {
    fits(mine.shard.value, lead, theirs.shard.value)
  }
}

// Moves the shard in hand by one step. If it's pinned, right is clockwise.
pub fn Bench.nudge(edit self, direction: Point, room: Room) {
  spec was = (old @placements)[old @in_hand].pose
  claim moves_only(old self, self, @in_hand)
  claim if was.is_pinned() {
    @placements[@in_hand].pose.is_pinned()
  } else {
    @placements[@in_hand].pose.turn == was.turn
  }

  pose = @placements[@in_hand].pose
  if not pose.is_pinned() {
    @slide(@in_hand, pose.center + direction * slide_step, room)
  } else if direction.x != 0.0 {
    @swing(@in_hand, wrapped(pose.turn + direction.x.to_int_clamped(-1, 1) * swing_step))
  }
}

pub fn Bench.send_home(edit self, index: Index, room: Room) {
  claim moves_only(old self, self, index)
  claim @placements[index].pose.turn == (old @placements)[index].pose.turn

  if @is_soldered(index) { return }
  edit placement = @placements[index]
  placement.pose = at_home(placement.outline.value, placement.pose.turn, room.home(index), room)
}

// A long shard is pushed up until all of it shows.
fn at_home(outline: Outline, turn: Tick, home: Point, room: Room) -> Pose {
  center = home - Pose { turn }.place(outline.middle)
  (_, high) = bounds(outline.corners.map(corner => Pose { center, turn }.place(corner)))
  overhang = max(0.0, high.y + 10.0 - room.high.y)
  Pose { center: center - Point { y: overhang }, turn }
}

pub fn Bench.is_locked(self, index: Index) -> Bool {
  pairs.any(((a, b)) => (a == index or b == index) and @catches(a, b, 0))
}

pub fn Bench.can_solder(self) -> Bool {
  claim result == is_solderable(self)

  joinable(self) is not none
}

pub fn Bench.solder(edit self) {
  claim identical(self, Bench { ..old self, soldered: @soldered }) and keeps_joints(old self, self)
  claim if is_solderable(old self) {
    every index: Index { @soldered.has(index) == would_join(old self, index) }
  } else {
    identical(self, old self)
  }

  if joinable(self) is some(piece) { @soldered = piece }
}

// Brings back saved solder, unless it couldn't be made as the shards lie.
pub fn Bench.resolder(edit self, piece: [Index]) {
  require @soldered.is_empty()
  claim identical(self, Bench { ..old self, soldered: @soldered })
  claim if can_hold(@placements, piece) { @soldered == piece } else { @soldered.is_empty() }

  if can_hold(@placements, piece) { @soldered = piece }
}

pub fn Bench.unsolder(edit self) {
  claim identical(self, Bench { ..old self, soldered: [] })

  @soldered = []
}

// Keeps the loose shards in reach when the window changes. One that's still at home stays at home.
pub fn Bench.move_room(edit self, from: Room, to: Room) {
  claim keeps_choices(old self, self)
  claim every index, placement in old @placements {
    @placements[index].pose.turn == placement.pose.turn
      and if placement.pose.is_pinned() { identical(@placements[index].pose, placement.pose) }
  }

  for index in 0..3 {
    pose = @placements[index].pose
    if pose.is_pinned() { continue }
    homes = [from.home(index), from.former_home(index)]
    is_home =
      homes.any(home => pose == at_home(@placements[index].outline.value, pose.turn, home, from))
    if is_home { @send_home(index, to) } else { @slide(index, pose.center, to) }
  }
}

// The shards as they lie. The ghosts and the verdict are worked out from these and the count alone.
pub fn Bench.as_placed(self) -> List<Shard> {
  claim result.size == 3
  claim every index, placement in @placements {
    is_view_of(result[index], placement.shard.value, placement.pose)
  }

  @placements.map(it => placed(it.shard.value, it.outline.value, it.pose))
}

// The cap that copies of the shards make, if they make one. This ignores the Copies switch, so it
// isn't the verdict, which `restoration.judge` gives. A shard that's left off the pin hasn't had
// its say, so the other two can't make a cap without it.
pub fn Bench.implied_cap(self) -> Cap? {
  claim never panics
  claim terminates
  claim if @placements.all(it => it.pose.is_pinned()) {
    result == restore(@placements.map(it => it.shard.value.turned(it.pose.turn)), @count)
  } else {
    result is none
  }

  if @placements.any(it => not it.pose.is_pinned()) { return none }
  restore(@as_placed(), @count)
}
