import ./overlay { restore }

test "each find's shards make its original, and pass at no other count" {
  set_time_limit(2m)
  find = Find { model: Model.all[each(0..9)], edition: each(0, 1, 2, 65535) }
  story = find.story()
  shards = find.shards()
  original = press(find.model.design(story.paint), story.count)
  expect find.original() == original
  for count in fewest_repeats..=most_repeats {
    expect restore(shards, count) == if count == story.count { some(original) } else { none }
  }
}
