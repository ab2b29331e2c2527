// The prose, which is kept in story/ and read when the program is built.
//
// A file is a list of sections, each headed by its [name]. A section has a phrase for each way of
// understanding its subject, from the most knowing to the least, as in `school: Your desk.` An
// indented line continues a phrase. It starts a new paragraph if it follows a blank line, and it's
// set apart on a line of its own if it begins with a bar. A line that begins with # is a comment.
import ./details { Detail }
import ./mind { Idea, Mind, Phrase }
import ./room { Spot, Thing }

// The sections that aren't about one spot or one thing.
pub type Remark =
  | heading
  | opening
  | room
  | locked
  | help
  | welcome
  | goodbye
  | bounce
  | unlocked
  | tidied
  | too_hard
  | ask
  | question
  | something_fits
  | keepsake
  | the_end

pub fn remark(mind: Mind, which: Remark) -> Str { mind.choose(section(which.name)) }
pub fn spot_view(mind: Mind, spot: Spot) -> Text { mind.choose(section("spot {spot.name}")) }
pub fn thing_view(mind: Mind, thing: Thing) -> Text { mind.choose(section("thing {thing.name}")) }

pub fn close_look(mind: Mind, detail: Detail) -> Text {
  mind.choose(section("detail {detail.name}"))
}

pub fn thought(mind: Mind, idea: Idea) -> Text { mind.choose(section("idea {idea.name}")) }
pub fn recall(mind: Mind, idea: Idea) -> Text { mind.choose(section("recall {idea.name}")) }

// A writing's text, after the skill that it takes to read it.
pub fn writing(name: Str) -> Phrase { section("writing {name}")[0] }

const room_file: [u8] = embed "../story/room.txt"
const remarks_file: [u8] = embed "../story/remarks.txt"
const writings_file: [u8] = embed "../story/writings.txt"

const thoughts_file: [u8] = embed "../story/thoughts.txt"
const details_file: [u8] = embed "../story/details.txt"

const sections: Map<Text, List<Phrase>> =
  read_sections(concat([room_file, remarks_file, writings_file, thoughts_file, details_file]))

fn section(name: Str) -> [Phrase] { sections.get(name) else panic("the script lacks a section") }

fn read_sections(file: [u8]) -> Map<Text, List<Phrase>> {
  text = file.utf8() else panic("the script isn't UTF-8")
  var found = Map<Text, List<Phrase>>(), name = "", follows_blank = false
  for line in text.lines().filter(line => not line.starts_with("#")) {
    if line.starts_with("[") {
      name = line.trim_chars(brackets)
      if found.has(name) { panic("the script has two sections of one name") }
      found[name] = []
    } else if not line.is_blank() {
      edit phrases = found.get(name) else panic("the script has a phrase outside any section")
      add_line(edit phrases, line, follows_blank)
    }

    follows_blank = line.is_blank()
  }

  found
}

const brackets = ascii_set("[]")

fn add_line(edit phrases: List<Phrase>, line: Str, follows_blank: Bool) {
  if not line.starts_with(" ") {
    (label, some(text)) = line.cut(':') else panic("a phrase has no idea before it")
    idea = Idea.from_name(label) else panic("a phrase names an idea that doesn't exist")
    phrases.push((idea, copy text.trim()))
    return
  }

  edit phrase = phrases.last() else panic("an indented line continues nothing")
  text = line.trim()
  if follows_blank { phrase.1 += "\n" }
  if text.strip_prefix("|") is some(set_apart) {
    phrase.1 += "\n{set_apart}"
  } else {
    phrase.1 += if follows_blank { "\n{text}" } else { " {text}" }
  }
}
