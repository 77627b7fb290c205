// Which caps are on this tab's fence.
import ./fence_save
import ./rules/arrangement { Arrangement }
import ./rules/bench { Bench }
import ./rules/catalog { Model }
import ./rules/restoration { Restoration }
import ./rules/room { desk }
import ./rules/trophy { Collection, Trophy }

// This tab's caps that couldn't be saved. They're saved with its next one.
var unsaved = Collection {}

live saved_and_unsaved = fence_save.contents.updated_by(@unsaved)

// The arrangements that turned out not to pass, as when a save has been edited.
var refused = Set<Arrangement>()

// Judging takes a moment, so a saved trophy counts as hung until it has been refused.
live on_fence = Collection {
  trophies: @saved_and_unsaved.trophies.filter(it => not @refused.has(it.arrangement())),
}

pub live is_empty = @on_fence.trophies.is_empty()
pub live first_missing = @on_fence.first_missing()

pub fn arrangement_of(model: Model) -> Arrangement? { @on_fence.get(model)?.arrangement() }

pub fn refuse(take arrangement: Arrangement) { @refused.add(arrangement) }

// A model's hung cap, laid out on a desk. It's judged here, since it may not have been refused yet.
pub fn take_down(model: Model) -> Bench? {
  for trophy in @on_fence.trophies.filter(it => it.find.model == model) {
    bench = trophy.arrangement().laid_out(desk)
    if bench.implied_cap() is not none { return bench }
  }

  none
}

// Saves the cap with any that were waiting, and returns all their models. If it can't, it returns
// none, and this cap waits too.
pub fn hang(passed: Restoration) -> List<Model>? {
  // The whole fence is written, so it mustn't lack another tab's cap that this one hasn't heard of.
  fence_save.catch_up()
  var fence = copy @saved_and_unsaved
  trophy = Trophy(passed.arrangement, fence.time_for(passed.arrangement.find.model, Clock.now()))
  fence.hang(trophy)
  @unsaved.hang(trophy)
  if not fence_save.write(fence) { return none }
  replace(edit @unsaved, Collection {}).trophies.map(it => it.find.model)
}
