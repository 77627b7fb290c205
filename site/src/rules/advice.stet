// Which advice is given, and in what words.
import ./hint { Hint }

// What the bench shows.
pub type Sight =
  | restored
  | loose_shards(pinned: Int)
  | unmeasured
  | winning_move
  | gaps
  | smeared_copies
  | smeared_shards
  | sharp_shards

// How far the soldering has got. A `fit` is ready for solder, whether or not there's some already.
pub type Joints = apart | fit | pair | one_piece

pub type Remark =
  | whole
  | held_by_solder
  | hint(Hint)
  | two_fit
  | pin_more(pinned: Int)
  | measuring
  | let_go
  | more_repeats
  | more_repeats_or_swing
  | recount_or_unsolder
  | recount_or_swing
  | switch_copies_off
  | choose_count
  | shards_fit
  | swing_until_sharp
  | swing_last_shard
  | swing_any_shard

// An offer of solder follows its remark.
pub type Advice = say(Remark) | offer_solder(Remark)

// The first row that matches wins.
pub table advise(has_tugged: Bool, hint: Hint?, sight: Sight, joints: Joints) -> Advice {
  _    | _               | :restored             | _          => :say(:whole)
  true | _               | _                     | _          => :say(:held_by_solder)
  _    | some(:unsolder) | _                     | _          => :say(:hint(:unsolder))
  _    | some(step)      | _                     | :fit       => :offer_solder(:hint(step))
  _    | some(step)      | _                     | _          => :say(:hint(step))
  _    | _               | :loose_shards(_)      | :fit       => :offer_solder(:two_fit)
  _    | _               | :loose_shards(pinned) | _          => :say(:pin_more(pinned))
  _    | _               | :unmeasured           | _          => :say(:measuring)
  _    | _               | :winning_move         | _          => :say(:let_go)
  _    | _               | :gaps                 | :one_piece => :say(:more_repeats)
  _    | _               | :gaps                 | :fit       => :offer_solder(:more_repeats_or_swing)
  _    | _               | :gaps                 | _          => :say(:more_repeats_or_swing)
  _    | _               | :smeared_copies       | :one_piece => :say(:recount_or_unsolder)
  _    | _               | :smeared_copies       | :fit       => :offer_solder(:recount_or_swing)
  _    | _               | :smeared_copies       | _          => :say(:switch_copies_off)
  _    | _               | _                     | :one_piece => :say(:choose_count)
  _    | _               | _                     | :fit       => :offer_solder(:shards_fit)
  _    | _               | :smeared_shards       | _          => :say(:swing_until_sharp)
  _    | _               | :sharp_shards         | :pair      => :say(:swing_last_shard)
  _    | _               | :sharp_shards         | :apart     => :say(:swing_any_shard)
}

pub fn Advice.words(self, is_holding: Bool) -> Text {
  match self {
    :say(remark) => wording(remark)
    :offer_solder(remark) if is_holding => "{wording(remark)} Let go to solder."
    :offer_solder(remark) => "{wording(remark)} You can solder now."
  }
}

table wording(remark: Remark) -> Text {
  :whole                 => "Every copy agrees, and there isn’t a gap."
  :held_by_solder        => "Soldered shards can’t leave the pin. Unsolder them first."
  :hint(:center(_))      => "The chalk cross marks a shard’s lost center. Drag the shard until the cross is on the pin."
  :hint(:unsolder)       => "That solder holds a false fit. Unsolder the shards."
  :hint(:copies)         => "Switch the copies on, to see how the shards repeat."
  :hint(:more)           => "This cap had more repeats than that."
  :hint(:fewer)          => "This cap had fewer repeats than that."
  :hint(:swing(_))       => "That’s the right count. Now swing the shard into its chalk outline."
  :two_fit               => "2 of 3 on the pin, and they fit."
  :pin_more(pinned)      => "{pinned} of 3 on the pin. Drag a loose shard until its curves circle the pin, which glows as you get close."
  :measuring             => "Measuring the bench…"
  :let_go                => "That’s it. Let go!"
  :more_repeats          => "Nothing clashes, but there are gaps. Try more repeats."
  :more_repeats_or_swing => "Nothing clashes, but there are gaps. Try more repeats, or swing a shard."
  :recount_or_unsolder   => "Smears are where copies clash. Try another count. If none works, a fit was false, so unsolder."
  :recount_or_swing      => "Smears are where copies clash. Try another count, or swing a shard around the pin."
  :switch_copies_off     => "Smears are where copies clash. Switch the copies off to fit the shards, or try another count or swing."
  :choose_count          => "The shards are all one piece. Now choose how many repeats."
  :shards_fit            => "These shards fit."
  :swing_until_sharp     => "Smears are where shards clash. Swing one until it catches, and every overlap is sharp."
  :swing_last_shard      => "Swing the last shard over the piece until it catches, or choose a count."
  :swing_any_shard       => "Swing one shard over another until it catches, and their overlap is sharp."
}
