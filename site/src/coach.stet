// Tells the player what to do next.
import ./collection
import ./darkroom
import ./rules/bench { indexes }
import ./rules/hint { Hint, next_step }
import ./rules/reading { Reading }
import ./rules/restoration { judge }
import ./shelf
import ./tug
import ./workshop

live next = next_step(workshop.bench)

live is_one_piece = indexes.all(index => workshop.bench.is_soldered(index))

live is_newcomer = collection.is_empty and shelf.get(workshop.bench.find.model) is none

// A newcomer gets the first hint without asking.
pub var shown: Hint? = if @is_newcomer { @next } else { none }

pub fn ask() {
  tug.forget()
  @shown = @next
}

// A hint lasts for as long as it's the next step for these shards.
task wipe_chalk {
  loop {
    find = workshop.opening.find
    await until (@shown is not none and @shown != @next) or workshop.opening.find != find
    @shown = none
  }
}

pub live advice: Text = if workshop.is_restored {
  "Every copy agrees, and there isn’t a gap."
} else if tug.is_remembered {
  "Soldered shards can’t leave the pin. Unsolder them first."
} else if @shown is some(step) {
  wording(step) + if step == :unsolder { "" } else { @solder_cue }
} else {
  state_of_work() + @solder_cue
}

// The advice never calls a wrong bench right, or asks for more work on a restored cap.
tested claim workshop.is_restored == (@advice == "Every copy agrees, and there isn’t a gap.")

tested claim if @advice.contains("That’s it") {
  workshop.is_holding and judge(workshop.bench) is not none
}

// A winning swing is told just that once it's measured, unless it's pulling at solder.
tested claim if workshop.is_holding and darkroom.is_current and not tug.is_remembered {
  (@advice == "That’s it. Let go!") == (judge(workshop.bench) is not none)
}

// The advice offers solder only when Solder is lit, and never on a cap that's about to be restored.
tested claim if @advice.contains("to solder") or @advice.contains("can solder") {
  workshop.can_solder and judge(workshop.bench) is none
}

// Until the bench has been measured, the advice passes no judgment on it.
live tells_of_fit = workshop.can_solder and darkroom.reading is not none

live solder_cue = cue(@tells_of_fit, workshop.is_holding)

table cue(can_solder: Bool, is_holding: Bool) -> Str {
  true  | false => " You can solder now."
  true  | true  => " Let go to solder."
  false | _     => ""
}

table wording(step: Hint) -> Str {
  :center(_) => "The chalk cross marks a shard’s lost center. Drag the shard until the cross is on the pin."
  :unsolder  => "That solder holds a false fit. Unsolder the shards."
  :copies    => "Switch the copies on, to see how the shards repeat."
  :more      => "This cap had more repeats than that."
  :fewer     => "This cap had fewer repeats than that."
  :swing(_)  => "That’s the right count. Now swing the shard into its chalk outline."
}

fn state_of_work() -> Text {
  pinned = workshop.bench.pinned_count()
  if pinned < 3 and @tells_of_fit { return "{pinned} of 3 on the pin, and they fit." }
  if pinned < 3 {
    return "{pinned} of 3 on the pin. Drag a loose shard until its curves circle the pin, which glows as you get close."
  }

  reading = darkroom.reading else return "Measuring the bench…"
  if workshop.bench.has_copies { state_of_copies(reading) } else { state_of_shards(reading) }
}

fn state_of_copies(reading: Reading) -> Text {
  if reading.clash == 0 and reading.gap > 0 {
    return "Nothing clashes, but there are gaps. Try more repeats"
      + if @is_one_piece { "." } else { ", or swing a shard." }
  }

  // The reading may be from before the shard slipped, so the judge has the last word.
  if reading.clash == 0 and workshop.is_winning_move { return "That’s it. Let go!" }

  "Smears are where copies clash. "
    + if @is_one_piece {
      "Try another count. If none works, a fit was false, so unsolder."
    } else if workshop.can_solder {
      "Try another count, or swing a shard around the pin."
    } else {
      "Switch the copies off to fit the shards, or try another count or swing."
    }
}

fn state_of_shards(reading: Reading) -> Text {
  if @is_one_piece {
    "The shards are all one piece. Now choose how many repeats."
  } else if workshop.can_solder {
    "These shards fit."
  } else if reading.clash > 0 {
    "Smears are where shards clash. Swing one until it catches, and every overlap is sharp."
  } else if workshop.can_unsolder {
    "Swing the last shard over the piece until it catches, or choose a count."
  } else {
    "Swing one shard over another until it catches, and their overlap is sharp."
  }
}
