import ./latch { locks }
import ./overlay { restore }
import ./search { has_one_answer }

test "each find's shards make its original, and pass at no other count" {
  set_time_limit(2m)
  find = Find.numbered(Model.all[each(0..9)], each(1, 2, 3, 65536))
  story = find.story()
  shards = find.shards()
  original = press(find.model.design(story.paint), story.count)
  expect find.original() == original
  for count in fewest_repeats..=most_repeats {
    expect restore(shards, count) == if count == story.count { some(original) } else { none }
  }
}

test "each count and break of a model passes only in step at its own count, and catches there" {
  set_time_limit(2m)
  model = Model.all[each(0..9)]
  var tried = Set<(Int, (Reach, Reach, Reach))>()
  for number in 1..=1000 {
    find = Find.numbered(model, number)
    story = find.story()
    if tried.has((story.count, story.reaches)) { continue }
    tried.add((story.count, story.reaches))

    shards = find.shards()
    expect has_one_answer(shards, story.count)
    expect [0, 2].all(index => locks(shards[index], 0, shards[1], story.count))
  }

  // Three counts have two breaks, and five have five.
  expect tried.size == 31
}
