import ./body { Age }
import ./helpers { early_words }
import ./names { Target }

test "lines are joined into phrases" {
  file = "# comment\n[a]\nschool: one\n  two: 2\n\n  three\n  | four\n\nplay: five\n"
  expected: List<Phrase> = [(:school, "one two: 2\n\nthree\n four"), (:play, "five")]
  expect read_sections(file).get("a") == expected
}

test "no phrase has a word that comes too early" {
  // A writing isn't in the narrator's voice, and is meant to have words that are too hard.
  narrated = sections.keys().filter(name => not name.starts_with("writing "))
  expect early_words(narrated.flat_map(name => copy section(name))) == []
}

test "no phrase is hidden by a plainer one above it" {
  for _, phrases in sections {
    for at, (idea, _) in phrases {
      above = phrases[..at].map(phrase => phrase.0).filter(other => other.comes_with_age)
      expect above.all(other => idea.earliest.is_before(other.earliest))
    }
  }
}

table first_needed(which: Remark) -> Age {
  :unlocked or :tidied or :something_fits => :child
  :keepsake or :the_end                   => :adult
  else                                    => :toddler
}

test "there's something to say of all that can be met at each age" {
  var mind = Mind.new()
  mind.become(each(Age.all))

  for which in Remark.all.filter(which => not mind.age.is_before(first_needed(which))) {
    expect not remark(mind, which).is_empty()
  }

  for thing in Thing.all.filter(thing => not mind.age.is_before(thing.arrives)) {
    expect not thing_view(mind, thing).is_empty()
  }

  for spot in Spot.all.filter(spot => spot is not :keyhole | :under_board) {
    expect not spot_view(mind, spot).is_empty()
  }
}

test "each clue and conclusion can be told as soon as it can be known" {
  for idea in Idea.all.filter(idea => not idea.comes_with_age) {
    var mind = Mind.new()
    mind.become(idea.earliest)
    mind.learn(idea)
    expect not thought(mind, idea).is_empty()
    if idea != :farewell { expect not recall(mind, idea).is_empty() }
  }
}

// The prose can't know where a thing has been moved to. If a section is added to this list, make
// sure that it doesn't say where the thing is now.
test "only these sections name both a thing and a spot" {
  pairings = sections.keys().filter(name => section(name).any(phrase => {
    text = phrase.1.lower_ascii()
    named = Target.things_and_spots()
      .filter(target => target.names().any(it => text.contains(it.1.lower_ascii())))
    named.any(target => target is :thing(_)) and named.any(target => target is :spot(_))
  }))

  expect pairings == ["help", "recall loose_board"]
}

test "a detail has a close look of its own for each age from its first" {
  for detail in Detail.all {
    phrases = section("detail {detail.name}")
    expect phrases.any(phrase => phrase.0 == detail.since)
    for age in Age.all.filter(age => detail.since.earliest.is_before(age)) {
      expect phrases.any(phrase => phrase.0.comes_with_age and phrase.0.earliest == age)
    }
  }
}

test "a close look is one to three sentences, and no two are alike" {
  looks = Detail.all.flat_map(detail => section("detail {detail.name}").map(phrase => phrase.1))
  for look in looks {
    expect look.ends_with(".") and look.bytes.count(byte => byte is '.' | '?' | '!') <= 3
  }

  expect Set.of(looks).size == looks.size
}
