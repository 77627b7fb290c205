// The bench's state, and what the player can do to it.
import ./collection
import ./rules/bench { Bench }
import ./rules/catalog { Model }
import ./rules/dig
import ./rules/find { Find }
import ./rules/grid { Count }
import ./rules/grip { Grip, grab }
import ./rules/point { Point }
import ./rules/restoration { Restoration, judge }
import ./rules/room { Room, desk }
import ./rules/trophy { Trophy }

// Only the pointer that picked a shard up can move it or let it go.
data Hold { pointer: Int, grip: Grip }

pub var room = desk
pub var bench = laid_out(collection.first_missing else Model.desert_star)
var hold: Hold? = none

// Whether the cap on the bench was restored just now, and wasn't taken down to be looked at.
pub var is_fresh = false

// Unfinished work that has been set aside, with the room that it was in.
var shelf = Map<Model, (Bench, Room)>()

pub live is_holding = @hold is not none

// The verdict waits until the shard is let go. A cap that has passed can't be disturbed.
pub live restored: Restoration? = if @is_holding { none } else { judge(@bench) }

pub live is_restored = @restored is not none
pub live has_dig = @is_restored and @shelf.has(@bench.find.model)
live is_free = not @is_holding and not @is_restored

task hang_up {
  restart on @restored

  @is_fresh = @is_restored and collection.trophy_of(@bench.find.model) != @restored?.trophy
  if @is_fresh and @restored is some(passed) { collection.hang(passed) }
}

fn laid_out(model: Model) -> Bench {
  collection.take_down(model, @room) else Bench(Find { model }, @room)
}

// A nail opens its cap if it has one, and otherwise its shards.
pub fn open(model: Model) {
  hung = collection.take_down(model, @room)
  if model == @bench.find.model and hung.map(it => Trophy(it)) == @restored?.trophy { return }

  // A bench that passes only once its drag is canceled hasn't been hung, so it's shelved too.
  was_restored = @is_restored
  cancel_drag()
  if not was_restored { @shelf[@bench.find.model] = (@bench, @room) }
  @bench = hung else (unshelve(model) else Bench(Find { model }, @room))
}

// Goes back to this model's dig, or starts one.
pub fn open_dig() {
  @bench = unshelve(@bench.find.model) else dig.next_edition(@bench.find, @room)
}

fn unshelve(model: Model) -> Bench? {
  var (unfinished, its_room) = try @shelf.swap_remove(model)
  unfinished.move_room(its_room, @room)
  unfinished
}

pub fn resize(width: F64, height: F64) {
  cancel_drag()
  before = copy @room
  @room = Room(width, height)
  @bench.move_room(before, @room)
}

pub fn set_count(count: Count) {
  if not @is_restored { @bench.count = count }
}

pub fn pick_next() {
  if @is_free { @bench.in_hand = (@bench.in_hand + 1) % 3 }
}

pub fn nudge(direction: Point) {
  if @is_free { @bench.nudge(direction, @room) }
}

pub fn put_back() {
  if @is_free { @bench.send_home(@bench.in_hand, @room) }
}

pub fn press(event: PointerEvent) {
  if event.button != 0 or not @is_free { return }
  grip = grab(edit @bench, @room.point_under(event.x, event.y)) else return
  @hold = Hold { pointer: event.id, grip }
}

pub fn drag(event: PointerEvent) {
  if edit @hold is some(held) and held.pointer == event.id {
    held.grip.drag(edit @bench, @room.point_under(event.x, event.y), @room)
  }
}

pub fn release(event: PointerEvent) {
  if @hold?.pointer != event.id { return }
  @hold = none
}

pub fn interrupt(event: PointerEvent) {
  if @hold?.pointer == event.id { cancel_drag() }
}

pub fn cancel_drag() {
  if @hold.take() is some(held) { held.grip.cancel(edit @bench) }
}
