// Turns a typed line into a command. Any verb is accepted at any age, but a thing only answers to
// words that the character knows, and names that they've earned.
part parser/it, parser/commands, parser/dividing, parser/targets, parser/lookup

import ./body { Age }
import ./finds { Finds }
import ./game { Game }
import ./names { Target, owner_of }
import ./parser/span { Span }
import ./parser/verbs { Sentence, Verb, sentence_in }
import ./parser/words {
  can_be_in_name, is_cover, is_goal, is_link, is_little, is_little_noun, is_particle,
  is_preposition, is_source, name_words, plain_line, telling_words,
}
import ./question { Question }
import ./recent { Recent, Role }
import ./room { Spot, Thing }
import ./rules { asks_fairly, is_in, is_in_view, is_to_be_seen, offers_only_what_is_known }
import ./vocabulary { knows_word }

pub type Command =
  | look
  | examine(Target)
  | open(Target)
  | pick_up(Thing)
  | put(Thing, Spot)
  | drop(Thing)
  | shift(Thing)
  | climb(Target)
  | enter(Target)
  | get_down
  | inventory
  | locate(List<Thing>)
  | locate_spot
  | visit(Age)
  | think
  | ask
  | hint
  | help
  | quit

// Why a line is no command. One that only leaves a name in doubt fails with a Question instead.
pub type Puzzlement =
  | unknown_verb
  | missing_thing
  | missing_destination
  | unlearned_word
  | no_such_thing
  | not_there(Spot)
  | cannot_move(Spot)
  | thing_is_no_spot(Thing)
  | cannot_move_detail
  | detail_is_no_spot
  | no_hiding_spot
  | no_such_age

// `question` is what the last line was answered with, if that was "Which one?".
pub data Context {
  game: read Game,
  recent: Recent = Recent(),
  finds: Finds = Finds(),
  question: Question? = none,
}

pub fn parse(line: Str, context: Context) -> Command {
  claim if fails Question(question) and asks_fairly(context.game, context.question) {
    asks_fairly(context.game, question)
  }

  claim if succeeds { looks_only_at_what_is_in_view(context.game, result) }
  claim if succeeds { result != :open(:detail(:little_door)) }

  plain = plain_line(line)
  said = telling_words(plain)
  rewritten = context.finished_by(said) else context.spell_out_it(Span(said))
  words = if rewritten is some(in_full) { in_full.map(word => word[..]) } else { said }
  command_in(Span(words), context)
}

spec fn looks_only_at_what_is_in_view(game: Game, command: Command) -> Bool {
  if command is :examine(target) | :enter(target) | :open(target) and target is :detail(detail) {
    is_in_view(game, detail)
  }
}

fn Context.words_for(self, target: Target) -> List<Text> {
  name = plain_line(target.name(@game.mind))
  telling_words(name).map(word => "{word}")
}

// The waiting command with the chosen name in it, or none if this line is no answer.
fn Context.finished_by(self, reply: [Str]) -> List<Text>? {
  question = try @question
  choices = question.choices_fitting(@game.mind, reply)
  if choices.size > 1 { fail Question { ..question, choices } }
  question.before + @words_for(try choices.first()) + question.after
}
