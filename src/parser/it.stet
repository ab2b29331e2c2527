// Puts a name in place of each "it", before the line is read.
part of parser

// With the name spelled out, the line can only do what it would with that name. An "it" with
// nothing to stand for is left as it is. Returns none if there's no "it".
fn Context.spell_out_it(self, line: Span) -> List<Text>? {
  if not line.has("it") { return none }
  words = line.words
  var in_full = List<Text>()
  for at, role in roles_in(line) {
    if at > 0 and words[at] == "it" and @recent.meaning(role, words[at - 1]) is some(target) {
      in_full.append(@words_for(target))
    } else {
      in_full.push(words[at])
    }
  }

  in_full
}

// The part that "it" would play in place of each word.
fn roles_in(line: Span) -> List<Role> {
  Sentence { verb, object } = sentence_in(line)
  var roles = List.filled(line.size(), Role.other)
  thing = without_particles(object)
  if verb.takes != :anything and thing.size() > 0 { roles[line.before(thing).size()] = :handled }
  if verb.takes == :thing_and_destination and from_destination_link(object) is some(linked) {
    for at in line.before(linked).size() + 1..line.size() { roles[at] = :destination }
  }

  roles
}
