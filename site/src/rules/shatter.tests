import ./grid { Count, fewest_repeats, most_repeats }
import ./overlay { restore }

// Each spot of a repeat is different.
fn numbered(count: Count) -> Cap {
  spots = List.filled_by(repeat_width(count), cell => u32(cell + 1))
  Cap { count, rings: List.filled(ring_count, spots) }
}

test "the shards restore the original at its own count, and at no other" {
  count: Count = each(3, 4, 5, 6, 7, 8, 9, 10)
  cap = numbered(count)
  shards = shatter(cap, (:outer, :inner, :outer), each(0, 2400), count)
  for guess in fewest_repeats..=most_repeats {
    expect restore(shards, guess) == if guess == count { some(cap) } else { none }
  }
}

test "a shard has just the rings that it reaches" {
  shards = shatter(numbered(6), (:inner, :middle, :outer), 0, 1)
  expect shards.map(it => it.arcs[0].spots.is_empty()) == [false, true, true]
  expect shards.map(it => it.arcs[ring_count - 1].spots.is_empty()) == [true, true, false]
}
