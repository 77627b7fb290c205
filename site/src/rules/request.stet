// Turns a number that the player has typed into a find's new bench.
import unicode
import ./bench { Bench }
import ./catalog { Model }
import ./dig { is_fair }
import ./find { Find, Number }
import ./room { Room }

pub type Refusal = not_digits | out_of_range | passed_over(Number)

fn read_number(typed: Str) -> Number {
  value = unicode.trim(typed).parse_size_clamped() else fail Refusal.not_digits
  Number.of(value) else fail Refusal.out_of_range
}

// An edition that digging passes over is refused, since the next one would have another number.
pub fn ask_for(model: Model, typed: Str, room: Room) -> Bench {
  number = read_number(typed)
  bench = Bench(Find { model, edition: u16(number - 1) }, room)
  if not is_fair(bench) { fail Refusal.passed_over(number) }
  bench
}
