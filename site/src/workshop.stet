// The bench's state, and what the player can do to it.
import ./collection
import ./portraits
import ./rules/bench { Bench }
import ./rules/catalog { Model }
import ./rules/dig
import ./rules/draft { Draft }
import ./rules/find { Find }
import ./rules/grid { Count }
import ./rules/grip { Grip, grab }
import ./rules/point { Point }
import ./rules/request
import ./rules/restoration { Restoration, judge }
import ./rules/room { Room, desk }
import ./rules/solder { is_solderable }
import ./shelf
import ./tug

// The verdict waits while a shard is held. A whole cap can't be disturbed, whether it was restored
// just now or has been taken down from the fence to be looked at.
pub type Phase = at_work | holding | just_restored | taken_down

// Only the pointer that picked a shard up can move it or let it go.
data Hold { pointer: Int, grip: Grip }

// A bench as it's brought out, with the room that it was laid in.
data Start { bench: Bench, room: Room, is_from_fence: Bool = false }

// How the bench on show came to be there, which no move changes. A task that starts over with a new
// bench restarts on as much of this as its work depends on:
// - All of it, if that's how the shards lie. Two benches of one find can be quite different.
// - Just `find`, if that's the shards' metal or their nail, which such benches share.
// - `find` and `is_from_fence`, if that's the player's progress. A cap that's taken down is none.
pub data Opening { serial: Int, find: Find, is_from_fence: Bool }

fn Opening.new(start: Start, serial: Int) -> Opening {
  Opening { serial, find: start.bench.find, is_from_fence: start.is_from_fence }
}

var first = first_start()

// Until the stage is measured, this is the first bench's room, so that it's fitted only once.
pub var room = @first.room
pub var bench = @first.bench
pub var opening = Opening(@first, 0)
var hold: Hold? = none

pub live is_holding = @hold is not none

// What the judge says of the shards as they lie, even if one is held. That's slow, so in a drag
// it's read only once quicker questions have left it open.
live verdict = judge(@bench)

pub live phase: Phase = if @is_holding {
  :holding
} else if @verdict is none {
  :at_work
} else if @opening.is_from_fence {
  :taken_down
} else {
  :just_restored
}

pub live is_restored = @phase is :just_restored | :taken_down
pub live restoration: Restoration? = if @is_restored { @verdict } else { none }

pub live is_winning_move = @is_holding and @verdict is not none
pub live has_dig = @is_restored and from_shelf(@bench.find.model) is not none
pub live can_unsolder = not @is_restored and not @bench.soldered.is_empty()

// During a drag, this says what can be done on letting go, which may restore the cap instead.
pub live can_solder = @bench.can_solder() and @verdict is none

task hang_up {
  run while @phase == :just_restored
  restart on @restoration

  passed = @restoration else return
  model = passed.arrangement.find.model
  portraits.keep_outgoing(model)
  shelf.clear(model)
  saved_models = collection.hang(passed) else return
  shelf.erase(saved_models)
  shelf.mark_on_show(none)
}

// The prover needs to see that there's such a thing as a bench.
pub spec fn some_bench() -> Bench { Bench(Find { model: :desert_star }, desk) }

fn first_start() -> Start {
  if shelf.last_on_show() is some(model) {
    last = from_shelf(model) else from_nail(model)
    if not last.is_from_fence { return last }
  }

  from_nail(collection.first_missing else Model.desert_star)
}

fn from_shelf(model: Model) -> Start? {
  draft = try shelf.get(model)
  Start { bench: try draft.laid_out(), room: draft.room }
}

// A nail opens its cap if it has one, and otherwise its shards.
fn from_nail(model: Model) -> Start {
  if collection.take_down(model) is some(hung) {
    return Start { bench: hung, room: desk, is_from_fence: true }
  }

  from_shelf(model) else Start { bench: Bench(Find { model }, desk), room: desk }
}

fn bring_out(next: Start) {
  cancel_drag()
  tug.forget()
  @opening = Opening(next, @opening.serial + 1)
  @bench = next.bench
  @bench.move_room(next.room, @room)
  shelf.mark_on_show(if next.is_from_fence { none } else { next.bench.find.model })
}

pub fn open(model: Model) {
  if model != @bench.find.model or collection.arrangement_of(model) != @restoration?.arrangement {
    bring_out(from_nail(model))
  }
}

// Goes back to this model's dig, or starts one.
pub fn open_dig() {
  if from_shelf(@bench.find.model) is some(unfinished) { return bring_out(unfinished) }
  bring_out(Start { bench: dig.next_find(@bench.find, @room), room: @room })
  end_move()
}

// This model's unfinished find. The shelf comes first, since another tab may have moved since.
pub fn unfinished_find() -> Find? {
  if from_shelf(@bench.find.model) is some(unfinished) { return unfinished.bench.find }
  if @is_restored { none } else { @bench.find }
}

// Goes back to this model's unfinished bench if it has that number, or else digs that find up.
pub fn open_number(typed: Str) {
  // It leaves the fence alone, and saves no bench but this model's.
  claim never uses collection.hang
  claim never uses Storage.set except [shelf.keep, shelf.mark_on_show]
  claim before shelf.keep(draft) { draft.find.model == old @bench.find.model }
  claim if fails { shelf.keep never called and bring_out never called }

  asked = request.ask_for(@bench.find.model, typed, @room)
  if from_shelf(asked.find.model) is some(unfinished) and unfinished.bench.find == asked.find {
    return bring_out(unfinished)
  }

  // An unfinished bench of that find may be on show and not on the shelf, if it's untouched or if
  // another tab has replaced or restored the shelf's. Then it stays as it is.
  if @is_restored or @bench.find != asked.find { bring_out(Start { bench: asked, room: @room }) }

  // Even if nothing has moved, this is now the model's unfinished bench, so it's saved like a move.
  end_move()
}

fn end_move() {
  tug.forget()
  save()
}

// The count can change during a drag, so a shard that's still held is saved where it was picked up.
fn save() {
  var settled = copy @bench
  if @hold is some(held) { held.grip.cancel(edit settled) }
  shelf.keep(Draft(settled, @room))
}

pub fn resize(width: F64, height: F64) {
  cancel_drag()
  before = copy @room
  @room = Room(width, height)
  @bench.move_room(before, @room)
}

pub fn set_count(count: Count) {
  if @is_restored { return }
  @bench.count = count
  @bench.has_copies = true
  end_move()
}

pub fn switch_copies() {
  if @phase != :at_work { return }
  @bench.has_copies = not @bench.has_copies
  end_move()
}

pub fn solder() {
  // With nothing held, Solder is lit just when the shards can be joined, and then it joins them.
  claim if not old @is_holding {
    old @can_solder == (not old @is_restored and is_solderable(old @bench))
      and old @can_solder == (@bench.soldered != old @bench.soldered)
  }

  if @phase != :at_work or not @can_solder { return }
  @bench.solder()
  end_move()
}

pub fn unsolder() {
  if @phase != :at_work or not @can_unsolder { return }
  @bench.unsolder()
  end_move()
}

pub fn pick_next() {
  if @phase != :at_work { return }
  @bench.in_hand = (@bench.in_hand + 1) % 3
  end_move()
}

pub fn nudge(direction: Point) {
  if @phase != :at_work { return }
  @bench.nudge(direction, @room)
  end_move()
}

pub fn put_back() {
  if @phase != :at_work { return }
  if @bench.is_soldered(@bench.in_hand) { return tug.remember() }
  @bench.send_home(@bench.in_hand, @room)
  end_move()
}

pub fn press(event: PointerEvent) {
  if event.button != 0 or @phase != :at_work { return }
  grip = grab(edit @bench, @room.point_under(event.x, event.y)) else return
  @hold = Hold { pointer: event.id, grip }
  tug.forget()
}

pub fn drag(event: PointerEvent) {
  if edit @hold is some(held) and held.pointer == event.id {
    point = @room.point_under(event.x, event.y)
    held.grip.drag(edit @bench, point, @room)
    if held.grip.strains_solder(@bench, point) { tug.remember() } else { tug.forget() }
  }
}

pub fn release(event: PointerEvent) {
  if @hold?.pointer != event.id { return }
  @hold = none
  save()
}

pub fn interrupt(event: PointerEvent) {
  if @hold?.pointer == event.id { cancel_drag() }
}

pub fn cancel_drag() {
  held = @hold.take() else return
  held.grip.cancel(edit @bench)
  end_move()
}
