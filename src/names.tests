import ./body { Age }
import ./helpers { early_words }

test "no name has a word that comes too early" {
  expect early_words(Target.every().flat_map(target => copy target.names())) == []
}

test "a cave becomes the space under a bed, and squiggles become a letter" {
  var mind = Mind.new()
  expect spot_name(mind, :under_bed) == "the cave"
  expect thing_name(mind, :letter) == "the squiggle paper"
  mind.become(:teenager)
  expect spot_name(mind, :under_bed) == "the space under the bed"
  expect thing_name(mind, :letter) == "the typed letter"
  mind.learn(:refused_job)
  expect thing_name(mind, :letter) == "the boatyard letter"
}

test "every thing has a name from the age when it comes" {
  var mind = Mind.new()
  thing = each(Thing.all)
  for age in Age.all.filter(age => not age.is_before(thing.arrives)) {
    mind.become(age)
    expect not thing_name(mind, thing).is_empty()
  }
}

test "no detail's name has a word that comes too early" {
  names: List<Phrase> = Detail.all.map(detail => (detail.since, "{detail.label}"))
  expect early_words(names) == []
}

test "details are offered with things first, then spots, then the room" {
  owners = Target.every()
  expect Detail.all
    .map(detail => owners.find_where(owner => owner_of(detail) == owner) else owners.size)
    .is_sorted()
}
