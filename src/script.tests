import ./body { Age }
import ./helpers { early_words }

test "lines are joined into phrases" {
  file = "# comment\n[a]\nschool: one\n  two: 2\n\n  three\n  | four\n\nplay: five\n"
  expected: List<Phrase> = [(:school, "one two: 2\n\nthree\n four"), (:play, "five")]
  expect read_sections(file).get("a") == expected
}

test "no phrase has a word that comes too early" {
  // A writing isn't in the narrator's voice, and is meant to have words that are too hard.
  narrated = sections.keys().filter(name => not name.starts_with("writing "))
  expect early_words(narrated.flat_map(name => copy section(name))) == []
}

test "no phrase is hidden by a plainer one above it" {
  for _, phrases in sections {
    for at, (idea, _) in phrases {
      above = phrases[..at].map(phrase => phrase.0).filter(other => other.comes_with_age)
      expect above.all(other => idea.earliest.is_before(other.earliest))
    }
  }
}

test "there's something to say of all that can be met at each age" {
  var mind = Mind.new()
  mind.become(each(Age.all))

  // A toddler can't use a key, and has no past to be tidied.
  for which in Remark.all.filter(
    which => mind.age != :toddler or which is not :unlocked | :tidied
  ) {
    expect not remark(mind, which).is_empty()
  }

  for thing in Thing.all.filter(thing => not mind.age.is_before(thing.arrives)) {
    expect not thing_view(mind, thing).is_empty()
  }

  for spot in Spot.all.filter(spot => spot is not :keyhole | :under_board) {
    expect not spot_view(mind, spot).is_empty()
  }
}
