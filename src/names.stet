// What the character calls things. A name changes as they grow, and as they find things out.
import ./details { Detail }
import ./mind { Idea, Mind, Phrase }
import ./room { Spot, Thing }
import ./vocabulary { plain_words }

pub type Target = thing(Thing) | spot(Spot) | detail(Detail)

pub fn Target.things_and_spots() -> List<Target> {
  Thing.all.map(thing => Target.thing(thing)) + Spot.all.map(spot => Target.spot(spot))
}

pub fn Target.details() -> List<Target> { Detail.all.map(detail => Target.detail(detail)) }

// The thing or spot that a detail belongs to. The room's details have none.
pub fn owner_of(detail: Detail) -> Target? {
  match detail.owner {
    :thing(thing) => :thing(thing)
    :spot(spot) => :spot(spot)
    :room => none
  }
}

// A detail has none, since it's named after its owner.
pub fn Target.names(self) -> [Phrase] {
  match self {
    :thing(thing) => thing_names(thing)
    :spot(spot) => spot_names(spot)
    :detail(_) => []
  }
}

// All that the player can take words from: the names, and what the descriptions say it's like.
fn Target.wordings(self) -> List<Phrase> {
  match self {
    :thing(thing) => thing_names(thing) + thing_qualities(thing)
    :spot(spot) => spot_names(spot) + spot_qualities(spot)
    :detail(_) => []
  }
}

// The words that can stand for the target by themselves, when the player types them.
pub fn Target.nouns(self, mind: Mind) -> List<Str> {
  claim every noun in result { is_earned(mind, noun_needs(noun)) }

  nouns = match self {
    :thing(thing) => thing_nouns(thing)
    :spot(spot) => spot_nouns(spot)
    :detail(detail) => detail.nouns
  }

  nouns.words().list().filter(noun => is_earned(mind, noun_needs(noun)))
}

// The words that the player can put with a noun, in a name that has the `typed` words.
pub fn Target.describing_words(self, mind: Mind, typed: [Str]) -> List<Text> {
  // A detail has words of its own, and only those of its owner's that have been earned. Nor does a
  // landmark lend any that haven't.
  claim every word in result {
    (landmark(self) is some(spot) and is_earned_word(mind, :spot(spot), word))
      or if self is :detail(detail) {
        own_words(detail).has(word)
          or (owner_of(detail) is some(owner)
            and (owner.nouns(mind).has(word) or is_earned_word(mind, owner, word)))
      } else {
        is_earned_word(mind, self, word)
      }
  }

  lent = @landmark_words(mind, typed)
  :detail(detail) = self else return @earned_words(mind) + lent
  owner = owner_of(detail) else return own_words(detail) + lent
  own_words(detail) + owner.earned_words(mind) + owner.nouns(mind).map(noun => copy noun) + lent
}

// A landmark's words only go with one of its nouns, so that "the gap behind the tall wardrobe"
// works and "the tall gap" doesn't.
fn Target.landmark_words(self, mind: Mind, typed: [Str]) -> List<Text> {
  spot = Target.spot(landmark(self) else return [])
  nouns = spot.nouns(mind)
  if not typed.any(word => nouns.has(word)) { return [] }
  spot.earned_words(mind).filter(word => not nouns.has(word))
}

// The other spot that a name can mention, as in "the sun on the floor".
table landmark(target: Target) -> Spot? {
  :spot(:under_bed)       => :bed
  :spot(:behind_wardrobe) => :wardrobe
  :detail(:bed_dust)      => :bed
  :detail(:gap_dust)      => :wardrobe
  :detail(:sun)           => :rug
  :detail(:path)          => :desk
  :detail(:little_door)   => :keyhole
  else                    => none
}

spec fn is_earned_word(mind: Mind, target: Target, word: Str) -> Bool {
  any phrase in target.wordings() {
    is_earned(mind, phrase.0) and plain_words(phrase.1).has(word)
  }
}

fn own_words(detail: Detail) -> List<Text> {
  room = if detail.owner == :room { "room" } else { "" }
  plain_words("{detail.label} {room} {detail.describing}")
}

fn Target.earned_words(self, mind: Mind) -> List<Text> {
  claim every word in result { is_earned_word(mind, self, word) }

  @wordings().filter(phrase => is_earned(mind, phrase.0)).flat_map(phrase => plain_words(phrase.1))
}

// A name that tells of a clue or a conclusion has to be earned. One that only comes with age gives
// nothing away, and can be typed as soon as its words are known: a toddler can see that the book is
// blue.
pub fn is_earned(mind: Mind, idea: Idea) -> Bool {
  claim if result and not idea.comes_with_age { mind.knows_at(mind.age, idea) }

  idea.comes_with_age or mind.knows(idea)
}

pub fn thing_name(mind: Mind, thing: Thing) -> Str { mind.choose(thing_names(thing)) }
pub fn spot_name(mind: Mind, spot: Spot) -> Str { mind.choose(spot_names(spot)) }

pub fn Target.name(self, mind: Mind) -> Text {
  :detail(detail) = self else return mind.choose(@names())
  owner = owner_of(detail) else return "{detail.label} the room"
  "{detail.label} {mind.choose(owner.names())}"
}

// Such as "on the rug".
pub fn at_spot(mind: Mind, spot: Spot) -> Text { "{preposition(spot)} {spot_name(mind, spot)}" }

table thing_names(thing: Thing) -> [Phrase] {
  :stool     => [(:school, "the stool"), (:play, "the step")]
  :trunk     => [(:doubt, "the trunk"), (:school, "the pirate chest"), (:play, "the sleeping bear")]
  :blue_book => [(:boat_book, "the boat book"), (:school, "the blue book"), (:play, "the Fox book")]
  :fox       => [(:school, "the wooden fox"), (:play, "Little Fox")]
  :key       => [(:doubt, "the brass key"), (:keys, "the fish key"), (:play, "the shiny fish")]
  :letter    => [
    (:refused_job, "the boatyard letter"),
    (:print, "the typed letter"),
    (:play, "the squiggle paper"),
  ]
  :reader    => [(:doubt, "the school reader"), (:school, "your red reading book")]
  :gold_star => [(:doubt, "the certificate"), (:school, "your gold star")]
  :note      => [(:tuesdays, "Margaret's note"), (:handwriting, "the note"), (:school, "the loopy note")]
  :copybook  => [(:truth, "Dad's exercise book"), (:doubt, "the green exercise book")]
  :postcard  => [(:hindsight, "the postcard")]
  :last_page => [(:story_ending, "the last page"), (:hindsight, "the folded page")]
}

table spot_names(spot: Spot) -> [Phrase] {
  :rug             => [(:play, "the rug")]
  :bed             => [(:school, "the bed"), (:play, "the big bed")]
  :under_bed       => [
    (:doubt, "the space under the bed"),
    (:school, "your den under the bed"),
    (:play, "the cave"),
  ]
  :desk            => [(:school, "the desk"), (:play, "the table")]
  :windowsill      => [(:school, "the windowsill"), (:play, "the sunny place")]
  :shelf           => [(:school, "the shelf"), (:play, "the high place")]
  :wardrobe        => [(:school, "the wardrobe"), (:play, "the giant")]
  :behind_wardrobe => [(:school, "the gap behind the wardrobe"), (:play, "the crack")]
  :post_box        => [(:doubt, "the toy post box"), (:school, "the post box"), (:play, "the red mouth")]
  :keyhole         => [(:keys, "the keyhole")]
  :door_frame      => [(:school, "the door frame"), (:play, "the door")]
  :corner          => [(:play, "the corner")]
  :under_board     => [(:loose_board, "the hollow under the loose board")]
}

// What the descriptions say that each is like. These words are only ever typed. One that tells of a
// clue or a conclusion is labelled with it, and the rest work as soon as they're known.
table thing_qualities(thing: Thing) -> [Phrase] {
  :stool     => [(:play, "heavy")]
  :trunk     => [(:play, "big brown humped ugly full heavy")]
  :blue_book => [(:play, "big heavy")]
  :fox       => [(:play, "carved")]
  :key       => [(:play, "cold little lost")]
  :letter    => [(:play, "soft")]
  :reader    => [(:play, "old baby")]
  :gold_star => []
  :note      => [(:lessons, "teacher's")]
  :copybook  => [(:play, "full filled stapled")]
  :postcard  => [(:play, "hardly faded")]
  :last_page => [(:play, "thin worn rewritten")]
}

table spot_qualities(spot: Spot) -> [Phrase] {
  :rug             => [(:play, "blue rag worn")]
  :bed             => [(:play, "dovetailed")]
  :under_bed       => [(:play, "dark warm boat")]  // as in "the den under the boat"
  :desk            => [(:play, "child's")]
  :windowsill      => []
  :shelf           => [(:play, "perfectly level")]
  :wardrobe        => [(:play, "very tall full")]
  :behind_wardrobe => [(:play, "thin dark dusty")]
  :post_box        => [(:play, "locked")]
  :keyhole         => [(:play, "real")]
  :door_frame      => []
  :corner          => []
  :under_board     => [(:loose_board, "lined shorter")]
}

table thing_nouns(thing: Thing) -> Str {
  :stool     => "stool step"
  :trunk     => "trunk chest bear"
  :blue_book => "book manual"
  :fox       => "fox"
  :key       => "key fish"
  :letter    => "letter paper squiggle squiggles"
  :reader    => "reader book"
  :gold_star => "star certificate"
  :note      => "note"
  :copybook  => "book form"
  :postcard  => "postcard card"
  :last_page => "page"
}

table spot_nouns(spot: Spot) -> Str {
  :rug             => "rug floor sea"
  :bed             => "bed boat"
  :under_bed       => "cave den space"
  :desk            => "desk table"
  :windowsill      => "windowsill window sill place"
  :shelf           => "shelf place"
  :wardrobe        => "wardrobe giant"
  :behind_wardrobe => "crack gap"
  :post_box        => "box postbox mouth slot"
  :keyhole         => "keyhole lock"
  :door_frame      => "door frame marks"
  :corner          => "corner"
  :under_board     => "hollow board floorboard"
}

table noun_needs(noun: Str) -> Idea {
  "manual" => :boat_book
  else     => :play
}

table preposition(spot: Spot) -> Str {
  :rug or :bed or :desk or :windowsill or :shelf or :door_frame => "on"
  :wardrobe => "on top of"
  :under_bed or :behind_wardrobe or :post_box or :keyhole or :corner or :under_board => "in"
}
