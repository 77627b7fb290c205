// Tells the player what to do next. This looks at the bench, and rules/advice.stet picks the
// advice.
import ./collection
import ./darkroom
import ./rules/advice { Joints, Sight, advise }
import ./rules/bench { indexes }
import ./rules/hint { Hint, next_step }
import ./rules/restoration { judge }
import ./shelf
import ./tug
import ./workshop

live next = next_step(workshop.bench)

live is_newcomer = collection.is_empty and shelf.get(workshop.bench.find.model) is none

// A newcomer gets the first hint without asking.
pub var shown: Hint? = if @is_newcomer { @next } else { none }

pub fn ask() {
  tug.forget()
  @shown = @next
}

// A hint lasts for as long as it's the next step for these shards.
task wipe_chalk {
  loop {
    find = workshop.opening.find
    await until (@shown is not none and @shown != @next) or workshop.opening.find != find
    @shown = none
  }
}

live advice = advise(tug.is_remembered, @shown, sight(), joints())

pub live words = @advice.words(workshop.is_holding)

fn sight() -> Sight {
  if workshop.is_restored { return :restored }
  pinned = workshop.bench.pinned_count()
  if pinned < 3 { return :loose_shards(pinned) }
  reading = darkroom.reading else return :unmeasured
  if not workshop.bench.has_copies {
    return if reading.clash > 0 { :smeared_shards } else { :sharp_shards }
  }

  if reading.clash > 0 { return :smeared_copies }
  if reading.gap > 0 { return :gaps }

  // The reading may be from before the shard slipped, so the judge has the last word.
  if workshop.is_winning_move { :winning_move } else { :smeared_copies }
}

fn joints() -> Joints {
  if indexes.all(index => workshop.bench.is_soldered(index)) { return :one_piece }

  // Until the bench has been measured, the advice passes no judgment on it.
  if workshop.can_solder and darkroom.reading is not none { return :fit }
  if workshop.bench.soldered.is_empty() { :apart } else { :pair }
}

// The advice never calls a wrong bench right, or asks for more work on a restored cap.
tested claim workshop.is_restored == (@advice == :say(:whole))

tested claim if @advice == :say(:let_go) {
  workshop.is_holding and judge(workshop.bench) is not none
}

// A winning swing is told just that once it's measured, unless it's pulling at solder.
tested claim if workshop.is_holding and darkroom.is_current and not tug.is_remembered {
  (@advice == :say(:let_go)) == (judge(workshop.bench) is not none)
}

// The advice offers solder only when Solder is lit, and never on a cap that's about to be restored.
tested claim if @advice is :offer_solder(_) {
  workshop.can_solder and judge(workshop.bench) is none
}
