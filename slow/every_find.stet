// Tries all 589,824 finds, to check that digging passes over few of them, and never many in a row.
// It takes about half an hour on four cores. Run it after changing a drawing or how a cap breaks:
//
//     stet build slow/every_find.stet && tmp/every_find
import parallel
import /site/src/rules/bench { Bench }
import /site/src/rules/catalog { Model }
import /site/src/rules/dig { is_fair }
import /site/src/rules/find { Find, last_number }
import /site/src/rules/room { desk }

const most_skipped = last_number / 100

// The player waits while each one is pressed, broken and searched.
const most_in_a_row = 3

fn main() -> u8 {
  var is_sound = true
  for model in Model.all {
    verdicts =
      parallel.filled_by(last_number, at => is_fair(Bench(Find.numbered(model, at + 1), desk)))
    var run = 0, longest = 0
    for is_offered in verdicts {
      run = if is_offered { 0 } else { run + 1 }
      longest = max(longest, run)
    }

    skipped = verdicts.count(is_offered => not is_offered)
    Console.print("{model.name}: {skipped} passed over, and at most {longest} in a row")
    if skipped > most_skipped or longest > most_in_a_row { is_sound = false }
  }

  if is_sound { 0 } else { 1 }
}
