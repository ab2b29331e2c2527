// The bedroom's measurements. There's one set of them for all ages.
import ./body { Age, Cm, Grams }

// The parts of the room that never move.
// - `gap` is the opening that a body has to squeeze through to get there.
// - `room` is the length of the longest thing that can be left there.
// - `hides` says that nobody who tidies the room looks there.
pub table Spot    | height: Cm | gap: Cm? | room: Cm | hides: Bool {
  rug             | 0          | none     | 200      | false
  bed             | 45         | none     | 190      | false
  under_bed       | 0          | 20       | 90       | true
  desk            | 70         | none     | 60       | false
  windowsill      | 120        | none     | 32       | false
  shelf           | 170        | none     | 32       | false
  wardrobe        | 220        | none     | 32       | true
  behind_wardrobe | 0          | 15       | 25       | true
  post_box        | 60         | none     | 22       | true
  keyhole         | 55         | none     | 7        | true
  door_frame      | 0          | none     | 0        | false
  corner          | 0          | none     | 100      | false
  under_board     | 0          | none     | 30       | true
}

// The things that can be moved. Each comes into the room at one age, in its `home`.
pub table Thing | arrives: Age | home: Spot | weight: Grams | length: Cm | thickness: Cm
    | is_furniture: Bool = false {
  stool     | :toddler  | :rug             | 3_000  | 35 | 25 | true
  trunk     | :toddler  | :corner          | 30_000 | 90 | 45 | true
  blue_book | :toddler  | :bed             | 1_600  | 30 | 6
  fox       | :toddler  | :windowsill      | 450    | 14 | 6
  key       | :toddler  | :behind_wardrobe | 30     | 7  | 2
  letter    | :toddler  | :rug             | 10     | 20 | 1
  reader    | :child    | :shelf           | 150    | 19 | 2
  gold_star | :child    | :desk            | 10     | 15 | 1
  note      | :child    | :rug             | 5      | 12 | 1
  copybook  | :teenager | :wardrobe        | 120    | 21 | 2
  postcard  | :adult    | :post_box        | 5      | 15 | 1
  last_page | :adult    | :under_board     | 10     | 21 | 1
}

// The post box takes things through this slot even while it's locked.
pub const slot_width: Cm = 1

pub fn Spot.has_room_for(self, thing: Thing) -> Bool {
  if self == :keyhole { return thing == :key }
  if @gap is some(gap) and thing.thickness > gap { return false }
  thing.length <= @room
}

test "every thing fits in its home" {
  thing = each(Thing.all)
  expect thing.home.has_room_for(thing)
}

test "furniture is too big to hide" {
  for thing in Thing.all.filter(thing => thing.is_furniture) {
    expect Spot.all.all(spot => not (spot.hides and spot.has_room_for(thing)))
  }
}

// The claims read this table too, so they can't notice a slip in it.
test "the hiding places and the gaps are the ones that the story tells of" {
  expect Spot.all.filter(spot => spot.hides)
    == [:under_bed, :wardrobe, :behind_wardrobe, :post_box, :keyhole, :under_board]
  expect Spot.all.filter(spot => spot.gap is not none) == [:under_bed, :behind_wardrobe]
}
