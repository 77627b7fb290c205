// The restorations that this browser has saved, and their pictures for the fence.
import storage
import ./picture/background
import ./picture/polish { CapLayer, CapRaster }
import ./rules/arrangement { Arrangement }
import ./rules/bench { Bench }
import ./rules/catalog { Model }
import ./rules/restoration { Restoration, judge }
import ./rules/room { desk }
import ./rules/trophy { Collection, Trophy, salvage }

const key = "hubcap-fence"

// A slot whose save has failed stops following other tabs, so the one that writes is never read.
// Before it writes over a text that it can't read, it copies that to "hubcap-fence.unread".
live writer = storage.slot(key, Collection {})
live saved = storage.slot(key, Collection {})

// The same text, read an entry at a time.
live salvaged = storage.slot(key, Collection {}, from_text: read_leniently)

// This tab's caps that couldn't be saved.
var unsaved = Collection {}

var portraits = Map<Model, CapLayer>()

// The cap that was last replaced, which the fence shows until the new one lands.
pub var outgoing: CapLayer? = none

// The arrangements that don't pass, as when a save has been edited.
var refused = Set<Arrangement>()

pub live is_damaged = @saved.is_unreadable

// If the damage came while the page was open, `saved` still has the fence from before it.
live in_storage = if @is_damaged { @salvaged.value.filled_from(@saved.value) } else { @saved.value }

live on_record = @in_storage.updated_by(@unsaved)

// Judging takes a moment, so a saved trophy counts until it has been refused.
live standing = Collection {
  trophies: @on_record.trophies.filter(it => not @refused.has(it.arrangement())),
}

pub live is_empty = @standing.trophies.is_empty()
pub live first_missing = @standing.first_missing()

live unpainted = Model.all
  .filter_map(model => arrangement_of(model))
  .first_where(it => @portraits.get(it.find.model)?.arrangement != it)

// Once the saved caps have been judged, a nail counts as taken just if a cap hangs on it.
tested claim if @unpainted is none {
  @first_missing == Model.all.first_where(model => picture_of(model) is none)
    and @is_empty == Model.all.all(model => picture_of(model) is none)
    and Model.all.all(model => arrangement_of(model) == picture_of(model)?.arrangement)
}

fn read_leniently(text: Str) -> Collection? { salvage(text) }

pub fn arrangement_of(model: Model) -> Arrangement? { @standing.get(model)?.arrangement() }

pub fn picture_of(model: Model) -> CapLayer? {
  if arrangement_of(model) is none { none } else { @portraits.get(model) }
}

// A model's hung cap, laid out on a desk. It's judged here, since the fence may not have yet.
pub fn take_down(model: Model) -> Bench? {
  for trophy in @standing.trophies.filter(it => it.find.model == model) {
    bench = trophy.arrangement().laid_out(desk)
    if bench.implied_cap() is not none { return bench }
  }

  none
}

// Returns whether the cap was saved, with any that were waiting. If not, it waits for the next one.
pub fn hang(passed: Restoration) -> Bool {
  model = passed.arrangement.find.model
  @outgoing = picture_of(model) else paint_at_once(model)
  read_again()
  var fence = copy @on_record
  trophy = Trophy(passed.arrangement, fence.time_for(model, Clock.now()))
  fence.hang(trophy)
  @writer.set(fence)
  read_again()
  if @writer.has_failed { @unsaved.hang(trophy) } else { @unsaved = Collection {} }
  not @writer.has_failed
}

fn read_again() {
  @saved.read_again()
  @salvaged.read_again()
}

task paint_portraits {
  loop {
    await until @unpainted is not none
    arrangement = @unpainted else continue
    match await background.run(() => paint(arrangement)) {
      some(picture) => @portraits[arrangement.find.model] = CapLayer(picture)
      none => @refused.add(arrangement)
    }
  }
}

// A saved bench may pass as the page opens, before the cap that it replaces has been painted.
fn paint_at_once(model: Model) -> CapLayer? { CapLayer(try paint(try arrangement_of(model))) }

fn paint(arrangement: Arrangement) -> CapRaster? {
  CapRaster(try judge(arrangement.laid_out(desk)), 1.0)
}
