// Tells the player what to do next.
import ./collection
import ./darkroom
import ./rules/hint { Hint, next_step }
import ./shelf
import ./workshop

live next = next_step(workshop.bench)

live is_newcomer = collection.is_empty and shelf.get(workshop.bench.find.model) is none

// A newcomer gets the first hint without asking.
pub var shown: Hint? = if @is_newcomer { @next } else { none }

pub fn ask() {
  workshop.forget_attempt()
  @shown = @next
}

task wipe_chalk {
  loop {
    find = workshop.bench.find
    await until (@shown is not none and @shown != @next) or workshop.bench.find != find
    @shown = none
  }
}

pub live advice: Text = if workshop.is_held_by_solder {
  "Soldered shards can’t leave the pin. Unsolder them first."
} else if @shown is some(step) {
  wording(step)
} else {
  state_of_work()
}

table wording(step: Hint) -> Str {
  :center(_) => "The chalk cross marks a shard’s lost center. Drag the shard until the cross is on the pin."
  :more      => "This cap had more repeats than that."
  :fewer     => "This cap had fewer repeats than that."
  :swing(_)  => "That’s the right count. Now swing the shard into its chalk outline."
}

fn state_of_work() -> Text {
  pinned = workshop.bench.pinned_count()
  if workshop.is_restored { return "Every copy agrees, and there isn’t a gap." }
  if pinned < 3 {
    return "{pinned} of 3 on the pin. Drag a loose shard until its curves circle the pin, which glows as you get close."
  }

  if darkroom.reading.clash > 0 {
    "Smears are where copies clash. Try another count, or swing a shard around the pin."
  } else if darkroom.reading.gap > 0 {
    "Nothing clashes, but there are gaps. Try more repeats, or swing a shard."
  } else {
    "That’s it. Let go!"
  }
}
