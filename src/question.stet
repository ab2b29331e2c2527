// A command that's waiting for an answer to "Which one?".
import ./mind { Mind }
import ./names { Target }
import ./vocabulary { knows_word }

// The word in doubt came between `before` and `after`.
pub data Question { before: List<Text>, choices: List<Target>, after: List<Text> }

// The choices that a reply has only words for. If there are none, it's no answer.
pub fn Question.choices_fitting(self, mind: Mind, reply: [Str]) -> List<Target> {
  // A reply only picks among the choices offered, and only by words that are both known and earned.
  claim every choice in result {
    @choices.has(choice) and every word in reply {
      word == "one"
        or (knows_word(mind.age, word)
          and (choice.nouns(mind).has(word) or choice.describing_words(mind, reply).has(word)))
    }
  }

  if reply.all(word => word == "one") { return [] }
  @choices.filter(choice => has_only_words_for(mind, choice, reply))
}

fn has_only_words_for(mind: Mind, target: Target, reply: [Str]) -> Bool {
  nouns = target.nouns(mind)
  describing = target.describing_words(mind, reply)
  reply.all(word => {
    word == "one" or (knows_word(mind.age, word) and (nouns.has(word) or describing.has(word)))
  })
}
