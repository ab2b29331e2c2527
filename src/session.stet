// One sitting: takes each typed line, plays it, and answers.

// These parts are empty. Each is there so that its tests can see this module's private names.
part session_tests/time
part session_tests/moving
part session_tests/words
part session_tests/story
part session_tests/secrets
part session_tests/details
part session_tests/descriptions
part session_tests/it
part session_tests/which_one
part session_tests/saying_where
part session_tests/hiding_under
part session_tests/where_is

import ./body { Age }
import ./finds { Finds }
import ./game { Game, Refusal }
import ./hints { next_step }
import ./mind { Idea }
import ./mystery { can_deduce, loose_ends }
import ./names { Target, at_spot, thing_name }
import ./narrator {
  capitalized, describe_contents, describe_hands, describe_room, describe_spot, describe_thing,
  describe_whereabouts, listed_things,
}
import ./parser { Command, Context, Puzzlement, parse }
import ./question { Question }
import ./recent { Recent }
import ./replies
import ./room { Spot, Thing }
import ./rules {
  asks_fairly, can_move, can_touch, earns_what_is_learned, is_in_view, keeps_the_future,
  keeps_the_past, moves_if_allowed, moves_only, obeys_the_measurements, respects_what_is_shut,
}
import ./script { Remark, close_look, recall, remark, thought }
import ./speech { Speech }

pub type Session {
  pub readonly game: Game,
  pub readonly has_quit: Bool = false,
  visited: Set<Age>,
  recent: Recent = Recent(),
  finds: Finds = Finds(),
  question: Question? = none,
}

pub fn Session.new() -> Session {
  // I start out with no clue and no conclusion, and with all that simply comes with age.
  claim every age: Age, idea: Idea {
    result.game.mind.knows_at(age, idea)
      == (idea.comes_with_age and idea.earliest.years <= age.years)
  }

  claim every age: Age, thing: Thing { not result.finds.has(age, thing) }
  claim result.question is none and result.recent.latest is none

  Session { game: Game.new(), visited: Set.of([Age.toddler]) }
}

pub fn Session.greeting(self) -> Speech {
  claim result.listener == @game.age()

  Speech(@game.age(), "{@scene(is_first: true)}\n\n{@say(:welcome)}")
}

// The claims follow the rules in NOTES.md. Rule 5 is claimed of Timeline and
// `describe_whereabouts`, and steps toward rules 8, 12 and 13 in the parser. Rules 7, 10 and 11 are
// only tested.
pub fn Session.respond(edit self, line: Str) -> Speech {
  // ---- Rule 1: Words ----

  // Speech keeps to the words of its listener.
  claim result.listener == @game.age()

  // ---- Rules 2 and 3: Measurements, and shut places ----

  claim obeys_the_measurements(old @game, @game)
  claim respects_what_is_shut(old @game, @game)

  // A move that's asked for is made if the rules allow it, and otherwise nothing changes.
  claim if (old self).understand(line) returns :put(thing, spot) {
    moves_if_allowed(old @game, @game, thing, :at(spot))
  }

  claim if (old self).understand(line) returns :pick_up(thing) {
    moves_if_allowed(old @game, @game, thing, :held)
  }

  // If I can get the key to the lock, the box opens, whichever part of it I try to open.
  claim if (old self).understand(line) returns :open(target)
      and target is :spot(:post_box | :keyhole) | :detail(:little_door)
      and can_move(old @game, :key, :at(:keyhole)) {
    @game.is_box_open()
  }

  // ---- Rule 4: Time ----

  claim keeps_the_past(old @game, @game)
  claim keeps_the_future(old @game, @game)

  // A line moves only the thing that it's understood to be about, if any.
  claim if (old self).understand(line) returns command {
    moves_only(thing_to_move(command), old @game, @game)
  } else {
    @game == old @game
  }

  // ---- Rule 6: Clues ----

  claim earns_what_is_learned(old @game, @game)

  // ---- Rules 8 and 9: Secrets, and looking and asking ----

  // A close look is only of a detail that's in view. It moves nothing, not even me, and teaches
  // nothing.
  claim if (old self).understand(line) returns :examine(target) | :enter(target) | :open(target)
      and target is :detail(detail) {
    is_in_view(old @game, detail) and @game == old @game
  }

  // Asking where a thing or a place is moves nothing, not even me, and teaches nothing.
  claim if (old self).understand(line) returns :locate(_) | :locate_spot { @game == old @game }

  // A question waits for one line only, and asking it changes nothing else.
  claim if (old self).understand(line) fails Question(question) {
    self == Session { ..old self, question }
  } else {
    @question is none
  }

  // A question only offers what I know of.
  claim if asks_fairly(old @game, old @question) { asks_fairly(@game, @question) }

  // ---- What "it" stands for ----

  // A thing that has just been moved is the last thing.
  claim every thing: Thing {
    now = (old @game).age()
    if @game.timeline.place(now, thing) != (old @game).timeline.place(now, thing) {
      @recent.thing == thing
    }
  }

  // The last place is the one that I looked at, opened or went into, and it's then the later one.
  claim if (old self).understand(line) returns :examine(target) | :enter(target)
      and target is :spot(_) {
    @recent.latest == target
  }

  claim if (old self).understand(line) returns :open(:spot(spot))
      and not (spot is :post_box | :keyhole and (old self).can_unlock()) {
    @recent.latest == :spot(spot)
  }

  // Once the key has turned, the box is later than the key.
  claim if @game.age() == (old @game).age()
      and @game.is_box_open()
      and not (old @game).is_box_open() {
    @recent.latest == :spot(:post_box)
  }

  // After a close look, "it" is the detail's owner, unless that's the room.
  claim if (old self).understand(line) returns :examine(target) | :enter(target) | :open(target)
      and target is :detail(detail) {
    match detail.owner {
      :thing(thing) => @recent.latest == :thing(thing) and @recent.spot == (old @recent).spot
      :spot(spot) => @recent.latest == :spot(spot) and @recent.thing == (old @recent).thing
      :room => @recent == old @recent
    }
  }

  // "It" never carries over to another visit.
  claim if @game.age() != (old @game).age() { @recent.latest is none }

  // ---- What I've found, and so can ask after with `where is` ----

  // A thing that I move is found, from this age on.
  claim every age: Age, thing: Thing {
    now = (old @game).age()
    if @game.timeline.place(now, thing) != (old @game).timeline.place(now, thing)
        and now.years <= age.years {
      @finds.has(age, thing)
    }
  }

  // No find is forgotten, and none changes an earlier visit.
  claim every age: Age, thing: Thing {
    if @finds.has(age, thing) != (old @finds).has(age, thing) {
      @finds.has(age, thing) and (old @game).age().years <= age.years
    }
  }

  // Neither asking nor looking in a spot finds a hidden thing that I can't get to.
  claim if (old self).understand(line) returns :locate(_) { earns_what_is_found(old self, self) }
  claim if (old self).understand(line) returns :examine(:spot(_)) | :enter(:spot(_)) {
    earns_what_is_found(old self, self)
  }

  text = @answer(line)
  Speech(@game.age(), text)
}

spec fn earns_what_is_found(before: Session, after: Session) -> Bool {
  now = before.game.mind.age
  every thing: Thing {
    if thing.home.hides and after.finds.has(now, thing) and not before.finds.has(now, thing) {
      can_touch(before.game, thing) or can_touch(after.game, thing)
    }
  }
}

spec fn thing_to_move(command: Command) -> Thing? {
  match command {
    :pick_up(thing) | :put(thing, _) | :drop(thing) | :shift(thing) => thing
    :open(:spot(:post_box | :keyhole)) => :key
    :climb(:thing(:stool)) => :stool
    else => none
  }
}

fn Session.understand(self, line: Str) -> Command {
  parse(line, Context { game: @game, recent: @recent, finds: @finds, question: @question })
}

fn Session.answer(edit self, line: Str) -> Text {
  command = @understand(line) catch failure {
    @question = if failure is Question(question) { question } else { none }
    return match failure {
      Question(question) => replies.which_one(@game.mind, question)
      Puzzlement(puzzlement) => replies.to_puzzlement(@game.mind, puzzlement)
    }
  }

  @question = none
  @play(command) catch refusal { replies.to_refusal(@game.mind, refusal) }
}

fn Session.play(edit self, command: Command) -> Text {
  // This repeats a claim of `respond`, which is quicker to prove here, away from the parser.
  claim every thing: Thing {
    now = (old @game).age()
    if @game.timeline.place(now, thing) != (old @game).timeline.place(now, thing) {
      @recent.thing == thing
    }
  }

  match command {
    :look => describe_room(@game)
    :examine(target) | :enter(target) => @examine(target)
    :open(:spot(:post_box | :keyhole)) if @can_unlock() => @put(:key, :keyhole)
    :open(target) => @examine(target)
    :shift(:trunk) if @game.place(:trunk) == :at(:corner) => @put(:trunk, :rug)
    :pick_up(thing) | :shift(thing) => @pick_up(thing)
    :put(thing, spot) => @put(thing, spot)
    :drop(thing) => @drop(thing)
    :climb(target) => @climb(target)
    :get_down => {
      @game.stand_on_floor()
      "You are on the rug."
    }
    :inventory => describe_hands(@game)
    :locate(things) => @locate(things)
    :locate_spot => "That is right here."
    :visit(age) => @visit(age)
    :think => @think()
    :hint => @hint()
    :ask => @say(:ask)
    :help => @say(:help)
    :quit => {
      @has_quit = true
      @say(:goodbye)
    }
  }
}

fn Session.say(self, which: Remark) -> Text { remark(@game.mind, which) }
fn Session.name(self, thing: Thing) -> Text { thing_name(@game.mind, thing) }

// Makes a thing the last thing, which I've then found.
fn Session.note_thing(edit self, thing: Thing) {
  @recent.note(:thing(thing))
  @finds.add(@game.age(), thing)
}

// Makes a spot the last place. If I can get to it, I'm shown what's there, and have found that.
fn Session.note_spot(edit self, spot: Spot) {
  @recent.note(:spot(spot))
  if @game.obstacle(spot) is none { @finds.add_all(@game.age(), @game.things_in(:at(spot))) }
}

fn Session.examine(edit self, target: Target) -> Text {
  match target {
    :spot(spot) => {
      can_get_in = @game.obstacle(spot) is none and @game.too_bulky_for(spot) is none
      if spot.gap is not none and can_get_in { @game.squeeze_into(spot) }
      @note_spot(spot)
      describe_spot(@game, spot)
    }
    :thing(thing) => {
      @game.study(thing)
      @note_thing(thing)
      text = describe_thing(@game, thing)
      if can_deduce(@game.mind) { "{text}\n\n{@say(:something_fits)}" } else { text }
    }
    :detail(detail) => {
      if detail.owner is :thing(thing) { @note_thing(thing) } else { @recent.note(target) }
      close_look(@game.mind, detail)
    }
  }
}

fn Session.can_unlock(self) -> Bool {
  @game.notices(:keyhole) and not @game.is_box_open() and @game.out_of_touch(:key) is none
}

fn Session.pick_up(edit self, thing: Thing) -> Text {
  @game.pick_up(thing)
  @note_thing(thing)
  "You take {@name(thing)}."
}

fn Session.put(edit self, thing: Thing, spot: Spot) -> Text {
  @game.put(thing, spot)
  @note_thing(thing)
  if spot == :keyhole {
    @note_spot(:post_box)
    return "{@say(:unlocked)}\n{describe_contents(@game, :post_box)}"
  }

  done = "You put {@name(thing)} {at_spot(@game.mind, spot)}."
  if spot.hides { "{done} It will be safe there." } else { done }
}

fn Session.drop(edit self, thing: Thing) -> Text {
  if @game.out_of_touch(thing) is some(refusal) { fail refusal }
  if @game.place(thing) != :held { return "You do not have {@name(thing)}." }
  @put(thing, if @game.stance is :inside(nook) { nook } else { :rug })
}

fn Session.climb(edit self, target: Target) -> Text {
  match target {
    :thing(:stool) => {
      if @game.place(:stool) == :held { _ = @put(:stool, :rug) }
      @game.climb_stool()
      "You climb on {@name(:stool)}. Now you can reach more."
    }
    :spot(:bed) => {
      @game.stand_on_floor()
      @say(:bounce)
    }
    :spot(spot) if spot.gap is not none => @examine(target)
    else => "You can't climb on that. {capitalized(@name(:stool))} is good for climbing."
  }
}

fn Session.locate(edit self, things: [Thing]) -> Text {
  known = @finds.locatable(@game, things)
  if known.is_empty() { return "You do not know where that is." }
  @finds.add_all(@game.age(), known)
  if known is [only] { @recent.note(:thing(only)) }
  known.map(thing => describe_whereabouts(@game, thing)).join("\n")
}

fn Session.think(edit self) -> Text {
  drawn = @game.think()
  if drawn.is_empty() {
    recalled = loose_ends(@game.mind).map(idea => "\n\n {recall(@game.mind, idea)}")
    return "{@say(:question)}{recalled.join("")}"
  }

  var paragraphs = drawn.map(idea => thought(@game.mind, idea))
  if drawn.has(:farewell) {
    if @game.out_of_touch(:fox) is none { paragraphs.push(@say(:keepsake)) }
    paragraphs.push(@say(:the_end))
  }

  paragraphs.join("\n\n")
}

fn Session.hint(edit self) -> Text {
  step = next_step(@game) else return "There is nothing more to find."
  if step.age == @game.age() and step.task.thing() is some(thing) { @note_thing(thing) }
  replies.hint(@game, step)
}

fn Session.visit(edit self, age: Age) -> Text {
  previous = @game.age()
  @game.visit(age)
  @recent = Recent()
  scene = @scene(is_first: not @visited.has(age))
  @visited.add(age)

  gone = Thing.all.filter(thing => {
    @game.timeline.place(previous, thing) != :elsewhere and @game.place(thing) == :elsewhere
  })

  if gone.is_empty() or age.is_before(previous) { return scene }
  "{scene}\n\n{@say(:tidied)} {listed_things(@game.mind, gone)}."
}

fn Session.scene(self, is_first: Bool) -> Text {
  opening = if is_first { "{@say(:opening)}\n\n" } else { "" }
  "* {@say(:heading)} *\n\n{opening}{describe_room(@game)}"
}
