// Turns a number that the player has typed into a find's new bench.
import unicode
import ./bench { Bench }
import ./catalog { Model }
import ./dig { is_fair }
import ./find { Find, Number }
import ./room { Room }

pub type Refusal = not_digits | out_of_range | passed_over(Number)

// Whether the text is this number in the digits 0 to 9, with nothing but spaces around it.
pub spec fn spells(typed: Str, number: Int) -> Bool {
  digits = unicode.trim(typed).bytes
  digits.size > 0
    and (every digit in digits { '0' <= digit <= '9' })
    and value_of_digits(digits, 10) == number
}

fn read_number(typed: Str) -> Number {
  claim if succeeds {
    spells(typed, result)
  } else {
    every number: Number { not spells(typed, number) }
  }

  value = unicode.trim(typed).parse_size_clamped() else fail Refusal.not_digits
  Number.of(value) else fail Refusal.out_of_range
}

// A find that digging passes over is refused, since the next one would have another number.
pub fn ask_for(model: Model, typed: Str, room: Room) -> Bench {
  claim if succeeds {
    result.find.model == model and spells(typed, Int(result.find.edition) + 1)
  }

  claim if succeeds {
    identical(result, Bench(result.find, room)) and is_fair(result)
  }

  claim if fails {
    every edition: u16 {
      if spells(typed, Int(edition) + 1) { not is_fair(Bench(Find { model, edition }, room)) }
    }
  }

  number = read_number(typed)
  bench = Bench(Find.numbered(model, number), room)
  if not is_fair(bench) { fail Refusal.passed_over(number) }
  bench
}

// However two players came by their benches, and whatever they've done to them.
pub proof fn a_number_names_the_shards(mine: Bench, yours: Bench) {
  require mine.find.shards() returns _  // It does, unless memory runs out.
  require mine.find.model == yours.find.model and mine.find.number() == yours.find.number()
  claim every index in 0..3 {
    mine.placements[index].shard.value == yours.placements[index].shard.value
  }

  spec shards = mine.find.shards()
  prove every index in 0..3 { mine.placements[index].shard.value == shards[index] }
}
