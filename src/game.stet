// The state of a game, and all the ways to change it. There's no prose here.
import ./body { Age, Body, Cm }
import ./details { Detail }
import ./mind { Idea, Mind }
import ./mystery { Deduction }
import ./reading { clues_in }
import ./room { Spot, Thing, slot_width }
import ./rules {
  can_move, can_touch, earns_what_is_learned, fits, gets_to, is_in_view, is_shut, keeps_the_future,
  keeps_the_past, load, load_with, moves_only, obeys_the_measurements, respects_what_is_shut,
}
import ./timeline { Place, Timeline }

pub type Stance = on_floor | on_stool | inside(Spot)

// What keeps the character from a spot.
pub type Obstacle = unnoticed | too_high | too_narrow | covered | locked

pub type Refusal =
  | not_here
  | blocked(Spot, Obstacle)
  | too_heavy(Thing)
  | hands_full(Thing)
  | no_room(Thing, Spot)
  | already_there(Thing, Place)
  | stool_not_on_rug

pub type Game {
  pub readonly mind: Mind,
  pub readonly timeline: Timeline,
  pub readonly stance: Stance,
}
  // Nobody stands on a stool that isn't there, or stays in a gap that they've outgrown.
  claim if @stance == :on_stool { @timeline.place(@mind.age, :stool) == :at(:rug) }
  claim if @stance is :inside(nook) { nook.gap is some(gap) and @mind.age.body.depth <= gap }
  // Whatever I have with me in a gap fits there too.
  claim every thing: Thing {
    if @stance is :inside(nook) and @timeline.place(@mind.age, thing) == :held { fits(thing, nook) }
  }
  // At every age, each thing fits where it is, and none is in the room before its time.
  claim every age: Age, thing: Thing {
    if @timeline.place(age, thing) is :at(spot) { fits(thing, spot) }
  }
  claim every age: Age, thing: Thing {
    if age.years < thing.arrives.years { @timeline.place(age, thing) == :elsewhere }
  }
  // Nobody holds more than they can lift.
  claim every age: Age { load(@timeline, age) <= age.body.strength }
  claim every method { keeps_the_past(old self, self) }
  claim every method { keeps_the_future(old self, self) }
  claim every method { obeys_the_measurements(old self, self) }
  claim every method { respects_what_is_shut(old self, self) }
  claim every method { earns_what_is_learned(old self, self) }

pub fn Game.new() -> Game {
  Game { mind: Mind.new(), timeline: Timeline.new(), stance: :on_floor }
}

pub fn Game.age(self) -> Age { @mind.age }
pub fn Game.body(self) -> Body { @age().body }
pub fn Game.place(self, thing: Thing) -> Place { @timeline.place(@age(), thing) }
pub fn Game.things_in(self, place: Place) -> List<Thing> { @timeline.things_in(@age(), place) }

pub fn Game.has_come(self, thing: Thing) -> Bool { not @age().is_before(thing.arrives) }

pub fn Game.footing(self) -> Cm {
  if @stance == :on_stool { Thing.stool.thickness } else { 0 }
}

pub fn Game.is_box_open(self) -> Bool { @place(:key) == :at(:keyhole) }

pub fn Game.notices(self, spot: Spot) -> Bool {
  if spot == :keyhole { return @mind.knows(:keys) }
  if spot == :under_board { return @mind.knows(:loose_board) }
  true
}

// Whether a detail answers: it's been mentioned, and looking at its owner would describe that now.
pub fn Game.shows(self, detail: Detail) -> Bool {
  claim result == is_in_view(self, detail)

  @mind.knows(detail.since) and match detail.owner {
    :thing(thing) => @out_of_touch(thing) is none
    :spot(spot) => @obstacle(spot) is not some(:unnoticed | :covered)
    :room => true
  }
}

pub fn Game.obstacle(self, spot: Spot) -> Obstacle? { @obstacle_from(@footing(), spot) }

fn Game.obstacle_from(self, footing: Cm, spot: Spot) -> Obstacle? {
  // Of a spot that's been noticed, size is given as the reason exactly when the measurements say
  // so.
  claim if @notices(spot) {
    (result == :too_high or result == :too_narrow) == not gets_to(@body(), footing, :at(spot))
  }

  claim if result is none { not is_shut(self, spot) }

  if not @notices(spot) { return :unnoticed }
  if not @body().can_reach(footing, spot.height) { return :too_high }
  if spot.gap is some(gap) and not @body().fits_through(gap) { return :too_narrow }
  if spot == :under_board and @place(:trunk) == :at(:corner) { return :covered }
  if spot == :post_box and not @is_box_open() { return :locked }
  none
}

// Why the character can't lay a hand on this thing, or none if they can.
pub fn Game.out_of_touch(self, thing: Thing) -> Refusal? {
  claim (result is none) == can_touch(self, thing)

  match @place(thing) {
    :held => none
    :elsewhere => :not_here
    :at(spot) => {
      obstacle = try @obstacle_from(@footing_to_move(thing), spot)
      if spot.hides { :not_here } else { :blocked(spot, obstacle) }
    }
  }
}

// Nobody can stand on the stool while moving it.
fn Game.footing_to_move(self, thing: Thing) -> Cm {
  if thing == :stool { 0 } else { @footing() }
}

pub fn Game.cannot_lift(self, thing: Thing) -> Refusal? {
  claim (result == :too_heavy(thing)) == (thing.weight > @body().strength)
  claim (result is none) == (load_with(self, thing) <= @body().strength)

  if not @body().can_lift(thing.weight) { return :too_heavy(thing) }
  others =
    Thing.all.sum(other => if other != thing and @place(other) == :held { other.weight } else { 0 })
  if @body().can_lift(others + thing.weight) { none } else { :hands_full(thing) }
}

fn Game.cannot_leave(self, thing: Thing, spot: Spot) -> Refusal? {
  claim if result is none { fits(thing, spot) }

  if @obstacle_from(@footing_to_move(thing), spot) is some(obstacle) {
    goes_through_slot = obstacle == :locked and thing.thickness <= slot_width
    if not goes_through_slot { return :blocked(spot, obstacle) }
  }

  // Taking the key out locks the box, so the key can never be shut inside it.
  if thing == :key and spot == :post_box { return :no_room(thing, spot) }
  if spot.has_room_for(thing) { none } else { :no_room(thing, spot) }
}

pub fn Game.pick_up(edit self, thing: Thing) {
  claim succeeds == can_move(old self, thing, :held)
  claim if succeeds { @place(thing) == :held } else { self == old self }
  claim moves_only(thing, old self, self)

  @carry(thing, :held)
}

// Picks the thing up first, if need be.
pub fn Game.put(edit self, thing: Thing, spot: Spot) {
  claim succeeds == can_move(old self, thing, :at(spot))
  claim if succeeds { @place(thing) == :at(spot) } else { self == old self }
  claim moves_only(thing, old self, self)

  // What's hidden is there at every later age.
  claim every age: Age {
    if succeeds and spot.hides and @age().years < age.years {
      @timeline.place(age, thing) == :at(spot)
    }
  }

  @carry(thing, :at(spot))
}

fn Game.carry(edit self, thing: Thing, to: Place) {
  proved require to != :elsewhere

  if @out_of_touch(thing) is some(refusal) { fail refusal }
  from = @place(thing)
  if from == to { fail Refusal.already_there(thing, to) }
  if @cannot_lift(thing) is some(refusal) { fail refusal }
  if to is :at(spot) and @cannot_leave(thing, spot) is some(refusal) { fail refusal }

  @timeline.move(@age(), thing, to)
  has_to_shift = match @stance {
    :on_floor => false
    :on_stool => thing == :stool
    :inside(nook) => [from, to].any(place => place is :at(spot) and spot != nook)
  }

  if has_to_shift { @stance = :on_floor }
}

// Looks closely at a thing, and learns what it has to teach at this age.
pub fn Game.study(edit self, thing: Thing) {
  claim succeeds == can_touch(old self, thing)

  if @out_of_touch(thing) is some(refusal) { fail refusal }
  for clue in clues_in(@mind, thing) { @mind.learn(clue) }
}

// Draws every conclusion that follows from what's known, and returns them in order.
pub fn Game.think(edit self) -> List<Idea> {
  var drawn = List<Idea>()
  for deduction in Deduction.all {
    if deduction.is_ready(@mind) {
      @mind.learn(deduction.gives)
      drawn.push(deduction.gives)
    }
  }

  drawn
}

pub fn Game.climb_stool(edit self) {
  claim succeeds == ((old self).place(:stool) == :at(:rug))
  claim if succeeds { @stance == :on_stool }

  if @place(:stool) != :at(:rug) { fail Refusal.stool_not_on_rug }
  @stance = :on_stool
}

// Something in my hands that's too big to go into this spot with me.
pub fn Game.too_bulky_for(self, spot: Spot) -> Thing? {
  Thing.all.first_where(thing => @place(thing) == :held and not spot.has_room_for(thing))
}

pub fn Game.squeeze_into(edit self, spot: Spot) {
  require spot.gap is not none
  claim succeeds
    == (spot.gap is some(gap) and (old self).body().depth <= gap and every thing: Thing {
      if (old self).place(thing) == :held { fits(thing, spot) }
    })

  if @obstacle(spot) is some(obstacle) { fail Refusal.blocked(spot, obstacle) }
  if @too_bulky_for(spot) is some(thing) { fail Refusal.no_room(thing, spot) }
  @stance = :inside(spot)
}

pub fn Game.stand_on_floor(edit self) { @stance = :on_floor }

pub fn Game.visit(edit self, age: Age) {
  claim @age() == age and @timeline == old @timeline and @stance == :on_floor

  @mind.become(age)
  @stance = :on_floor
}
