import ./body { Age }
import ./helpers { early_words }

test "no name has a word that comes too early" {
  expect early_words(Target.things_and_spots().flat_map(target => copy target.names())) == []
}

test "a cave becomes the space under a bed, and squiggles become a letter" {
  var mind = Mind.new()
  expect spot_name(mind, :under_bed) == "the cave"
  expect thing_name(mind, :letter) == "the squiggle paper"
  mind.become(:teenager)
  expect spot_name(mind, :under_bed) == "the space under the bed"
  expect thing_name(mind, :letter) == "the typed letter"
  mind.learn(:refused_job)
  expect thing_name(mind, :letter) == "the boatyard letter"
}

test "every thing has a name from the age when it comes" {
  var mind = Mind.new()
  thing = each(Thing.all)
  for age in Age.all.filter(age => not age.is_before(thing.arrives)) {
    mind.become(age)
    expect not thing_name(mind, thing).is_empty()
  }
}

test "no detail's name has a word that comes too early" {
  names: List<Phrase> = Detail.all.map(detail => (detail.since, "{detail.label}"))
  expect early_words(names) == []
}

test "details are offered with things first, then spots, then the room" {
  owners = Target.things_and_spots()
  expect Detail.all
    .map(detail => owners.find_where(owner => owner_of(detail) == owner) else owners.size)
    .is_sorted()
}

// The words for a target that don't come from a description of what it, or its owner, is like.
fn usual_words(mind: Mind, target: Target) -> List<Text> {
  nouns = target.nouns(mind).map(noun => "{noun}") + ["top", "back"]
  :detail(detail) = target else return nouns + target.names().flat_map(name => plain_words(name.1))

  owner = owner_of(detail) else return nouns + own_words(detail)
  nouns + own_words(detail) + usual_words(mind, owner)
}

// With "ash" for the bed, "the ash bed" would stop meaning the ash of the bed.
test "no description's word takes a name or a short answer away from something else" {
  var mind = Mind.new()
  mind.become(:adult)
  for idea in Idea.all { mind.learn(idea) }

  targets = Target.things_and_spots() + Target.details()
  every_noun = Target.things_and_spots().flat_map(target => target.nouns(mind))
  var taken = List<Text>()
  for taker in targets {
    usual = usual_words(mind, taker)
    gained = taker.describing_words(mind, every_noun).filter(word => not usual.has(word))
    for other in targets {
      others = usual_words(mind, other)
      can_share_a_name = taker.nouns(mind).any(noun => others.has(noun))
        and other.nouns(mind).any(noun => usual.has(noun) or gained.has(noun))
      for word in gained.filter(word => can_share_a_name and others.has(word)) {
        taken.push("{taker} takes \"{word}\" from {other}")
      }
    }
  }

  expect taken == []
}
