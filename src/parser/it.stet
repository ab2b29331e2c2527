// Puts a name in place of each "it", before the line is read.
part of parser

// Puts a name in place of each "it", so that the line can only do what it would with that name. An
// "it" with nothing to stand for is left as it is.
fn Context.spell_out_it(self, words: [Str]) -> List<Text> {
  var in_full = List<Text>()
  for at, role in roles(words) {
    if at > 0 and words[at] == "it" and @recent.meaning(role, words[at - 1]) is some(target) {
      in_full.append(@words_for(target))
    } else {
      in_full.push(words[at])
    }
  }

  in_full
}

// The verbs that can be told where a thing is to go, and the others that are about one.
const placing_verbs = ["put", "hide", "place", "drop", "leave", "move", "push", "pull", "post"]
const handling_verbs = ["take", "get", "pick", "grab", "lift", "read", "use", "turn", "where is"]

// The part that "it" would play in place of each word.
fn roles(words: [Str]) -> List<Role> {
  [verb, ..] = words else return []
  moves_me = words is ["get" | "hide", next, ..] and is_preposition(next)
  places = placing_verbs.has(verb) and not moves_me
  handles = places or (handling_verbs.has(verb) and not moves_me)
  object = 1 + (words[1..].find_where(word => not is_particle(word)) else words.size)
  link = if places or verb is "use" | "turn" {
    words.size - (from_destination_link(Span(words))?.size() else 0)
  } else {
    words.size
  }

  List.filled_by(words.size, at => {
    if at > link { Role.destination } else if handles and at == object { :handled } else { :other }
  })
}
