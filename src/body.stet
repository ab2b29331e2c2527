// The four ages, and what a body can do. The rules take a body and never an age, so no age can be
// given an exception.

pub type Cm = Int where 0 <= it <= 1000
pub type Grams = Int where 0 <= it <= 1_000_000

pub data Body {
  height: Cm,
  reach: Cm,        // to the fingertips, with an arm stretched up
  depth: Cm,        // from chest to back, which is what has to go through a gap
  strength: Grams,  // the most that can be carried at once
}

pub table Age | years: Int | body: Body {
  toddler     | 3          | Body { height: 94, reach: 110, depth: 14, strength: 2_000 }
  child       | 8          | Body { height: 127, reach: 155, depth: 18, strength: 8_000 }
  teenager    | 15         | Body { height: 164, reach: 200, depth: 23, strength: 20_000 }
  adult       | 44         | Body { height: 172, reach: 210, depth: 28, strength: 35_000 }
}

pub fn Age.is_before(self, other: Age) -> Bool {
  claim result == (@years < other.years)

  Int(self) < Int(other)
}

pub fn Age.older(self) -> Age? { Age.all.get(Int(self) + 1) }
pub fn Age.younger(self) -> Age? { Age.all.get(Int(self) - 1) }

const eyes_below_crown = 10

// `footing` is the height of whatever the body stands on.
pub fn Body.can_reach(self, footing: Cm, height: Cm) -> Bool { height <= footing + @reach }

pub fn Body.can_see_onto(self, footing: Cm, height: Cm) -> Bool {
  height <= footing + @height - eyes_below_crown
}

pub fn Body.can_lift(self, grams: Int) -> Bool { grams <= @strength }
pub fn Body.fits_through(self, gap: Cm) -> Bool { @depth <= gap }

// Growing up never loses reach or strength, and never opens a gap that was too narrow before.
pub proof fn growing_up(young: Age, grown: Age, footing: Cm, length: Cm, grams: Int) {
  require young.is_before(grown)

  claim if young.body.can_reach(footing, length) { grown.body.can_reach(footing, length) }
  claim if young.body.can_lift(grams) { grown.body.can_lift(grams) }
  claim if grown.body.fits_through(length) { young.body.fits_through(length) }
}

test "a measurement that's exactly met is enough" {
  body = Age.child.body
  expect body.can_reach(25, 180) and not body.can_reach(25, 181)
  expect body.can_see_onto(0, 117) and not body.can_see_onto(0, 118)
  expect body.can_lift(8_000) and not body.can_lift(8_001)
  expect body.fits_through(18) and not body.fits_through(17)
}

test "the ages have two ends" {
  expect Age.toddler.younger() is none and Age.toddler.older() == :child
  expect Age.adult.older() is none and Age.adult.younger() == :teenager
}
