fn all_advice() -> Set<Advice> {
  hints: List<Hint?> = [none, :center(0), :unsolder, :copies, :more, :fewer, :swing(0)]
  sights: List<Sight> = [
    :restored, :loose_shards(2), :unmeasured, :winning_move, :gaps, :smeared_copies,
    :smeared_shards, :sharp_shards,
  ]
  var given = Set<Advice>()
  for has_tugged in [false, true] {
    for hint in hints {
      for sight in sights {
        for joints in Joints.all { given.add(advise(has_tugged, hint, sight, joints)) }
      }
    }
  }

  given
}

// The claims in coach.stet are about which advice is given, and this keeps the words true to that.
// Each comparison goes both ways, so a rewording fails it, and can't leave it checking nothing.
test "just an offer speaks of soldering, and just the right advice calls a bench right" {
  is_holding = each(false, true)
  for advice in all_advice() {
    words = advice.words(is_holding)
    is_offer = advice is :offer_solder(_)
    expect (words.contains("to solder") or words.contains("can solder")) == is_offer
    expect words.contains("That’s it") == (advice == :say(:let_go))
    expect words.contains("Every copy agrees") == (advice == :say(:whole))
  }
}

test "the hint to unsolder is never followed by an offer of more solder" {
  expect advise(false, :unsolder, each(Sight.gaps, Sight.sharp_shards), :fit).words(false)
    == "That solder holds a false fit. Unsolder the shards."
}
