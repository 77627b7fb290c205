import ./dig { next_find }
import ./room { desk }

test "leading zeros, and spaces around a number, are ignored" {
  (typed, number) = each(
    ("1", 1),
    ("65536", 65536),
    (" 01234 ", 1234),
    ("\u{a0}40\u{3000}", 40),
    ("0".repeat(30) + "7", 7),
  )
  expect read_number(typed) == number
}

test "a number is the digits 0 to 9 alone" {
  typed = each("", "  ", "-3", "+3", "2.5", "1e3", "forty", "4 0", "1,234", "1_0", "0x10", "٤٠")
  expect read_number(typed) fails Refusal.not_digits
}

test "a number that's out of range doesn't wrap round" {
  typed = each("0", "000", "65537", "4294967297", "18446744073709551617", "1" + "0".repeat(30))
  expect read_number(typed) fails Refusal.out_of_range
}

test "a number gives the bench that digging comes to" {
  (model, room) = (Model.all[each(0..9)], Room(390.0, 494.0))
  expect ask_for(model, "40", room) == next_find(Find.numbered(model, 39), room)
  expect ask_for(model, "1", room) == next_find(Find.numbered(model, 65536), room)
}

test "a find that digging passes over is refused, and its neighbors keep their numbers" {
  number: Number = each(394, 508)
  expect ask_for(:daisy, "{number}", desk) fails Refusal.passed_over(number)
  for other in [number - 1, number + 1] {
    expect ask_for(:daisy, "{other}", desk).find.number() == other
  }
}

fn fingerprint(bench: Bench) -> u32 {
  var hash: u32 = 0
  for placement in bench.placements {
    for arc in placement.shard.value.arcs {
      hash = hash *% 31 +% u32(arc.start)
      for spot in arc.spots { hash = hash *% 31 +% spot }
    }
  }

  hash
}

// Players pass numbers on, so a change to a drawing or a break mustn't alter these unnoticed.
test "a number gives the shards that it always has, in any window" {
  room = each(desk, Room(390.0, 494.0))
  expect Model.all.map(model => fingerprint(ask_for(model, "1", room))) == [
    3173528661, 3759754788, 3062399884, 4135722139, 835227007, 1490601457, 1207009089, 1154067354,
    4142892023,
  ]
  expect Model.all.map(model => fingerprint(ask_for(model, "40", room))) == [
    2652367535, 1789260112, 1764387892, 1610911348, 452123093, 2081035837, 1903163149, 1973358632,
    739121304,
  ]
}
