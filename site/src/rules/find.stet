// A find is one broken cap. No. 1 of each model is chosen by hand, and later ones by chance.
import random
import ./cap { Cap }
import ./catalog { Model }
import ./cracks { Reach, middle_ring }
import ./grid { Count, Tick, fewest_repeats, full_turn, most_repeats }
import ./press { press }
import ./shard { Shard }
import ./shatter { is_part_of, shatter, show_repeat }
import ./spot { Finish }

// Saves hold the `edition`, which is one less than the number. `Find { model }` is a No. 1.
pub data Find { model: Model, edition: u16 = 0 }

pub const last_number = 65536

pub type Number = Int where 1 <= it <= last_number

pub fn Find.numbered(model: Model, number: Number) -> Find {
  Find { model, edition: u16(number - 1) }
}

pub fn Find.number(self) -> Number { Int(@edition) + 1 }

// What the cap was, and how it broke.
pub data Story { count: Count, paint: Finish, reaches: (Reach, Reach, Reach) }

table story_of_no_1(model: Model) -> Story {
  :desert_star => Story { count: 5, paint: :cherry, reaches: (:outer, :inner, :outer) }
  :daisy       => Story { count: 6, paint: :turquoise, reaches: (:whole, :whole, :outer) }
  :crosstown   => Story { count: 4, paint: :navy, reaches: (:outer, :inner, :outer) }
  :jetstream   => Story { count: 8, paint: :orange, reaches: (:inner, :outer, :inner) }
  :party_line  => Story { count: 7, paint: :pine, reaches: (:inner, :middle, :outer) }
  :flipper     => Story { count: 3, paint: :cherry, reaches: (:outer, :inner, :outer) }
  :sunburst    => Story { count: 10, paint: :black, reaches: (:outer, :middle, :inner) }
  :basket      => Story { count: 7, paint: :turquoise, reaches: (:inner, :middle, :outer) }
  :cyclone     => Story { count: 9, paint: :navy, reaches: (:outer, :middle, :inner) }
}

const paints: List<Finish> = [:cherry, :turquoise, :navy, :orange, :pine]

// The first two share the rim between shards. With a wide repeat, a whole one wouldn't fit the
// bench.
const breaks: List<(Reach, Reach, Reach)> = [
  (:outer, :inner, :outer),
  (:whole, :whole, :outer),
  (:inner, :outer, :inner),
  (:inner, :middle, :outer),
  (:outer, :middle, :inner),
]

pub fn Find.seed(self) -> Int { Int(@edition) * Model.all.size + Int(@model) }

pub fn Find.story(self) -> Story {
  if @number() == 1 { return story_of_no_1(@model) }
  var rng = random.new(@seed())
  count = rng.between(fewest_repeats, most_repeats)
  paint = paints[rng.below(paints.size)]
  Story { count, paint, reaches: breaks[rng.below(if count < 6 { 2 } else { breaks.size })] }
}

// The cap as it was before it broke.
pub fn Find.original(self) -> Cap {
  claim result.count == @story().count

  story = @story()
  press(@model.design(story.paint), story.count)
}

pub fn Find.shards(self) -> List<Shard> {
  claim never panics
  claim terminates
  claim result.size == 3
  claim any from: Tick { show_repeat(result, @original(), from) }
  claim every shard in result { is_part_of(shard, @original()) }
  claim every shard in result { not shard.arcs[middle_ring].spots.is_empty() }

  var rng = random.stream(@seed(), 1)
  shatter(@original(), @story().reaches, rng.below(full_turn), @seed())
}
