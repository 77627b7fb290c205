// Checks that each of the 589,824 finds has just one answer, and that its shards catch there.
// It takes about half an hour on four cores. Run it after changing a drawing or how a cap breaks:
//
//     stet build slow/every_find.stet && tmp/every_find
import parallel
import /site/src/rules/catalog { Model }
import /site/src/rules/find { Find }
import /site/src/rules/latch { locks }
import /site/src/rules/search { has_one_answer }

const edition_count = Int(u16.max_value()) + 1

type Flaw = another_answer | no_catch

fn flaw_in(find: Find) -> Flaw? {
  (shards, count) = (find.shards(), find.story().count)
  if not has_one_answer(shards, count) { return :another_answer }
  if [0, 2].all(index => locks(shards[index], 0, shards[1], count)) { none } else { :no_catch }
}

fn main() -> u8 {
  var flawed = 0
  for model in Model.all {
    flaws =
      parallel.filled_by(edition_count, edition => flaw_in(Find { model, edition: u16(edition) }))
    for edition, found in flaws {
      flaw = found else continue
      Console.print("{model.name} {edition}: {flaw.name}")
      flawed += 1
    }

    Log.line("Tried {flaws.size} editions of {model.name}. {flawed} finds are flawed so far.")
  }

  if flawed == 0 { 0 } else { 1 }
}
