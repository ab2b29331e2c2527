// The details: whatever a description mentions that isn't a thing or a spot. Their close looks are
// in story/details.txt.
import ./mind { Idea }
import ./room { Spot, Thing }

pub type Owner = thing(Thing) | spot(Spot) | room

// "Which one?" offers them in this order, so those of things come first.
// - `since` is the idea with which the owner's description first mentions it.
// - `label` is its name, up to where its owner's goes.
// - `nouns` can be typed by themselves, and `describing` are more words that can go with them.
pub table Detail | owner: Owner        | since: Idea  | label: Str            | nouns: Str       | describing: Str = "" {
  dots           | :thing(:reader)     | :school      | "the dots in"         | "dots dot"       | "pencil"
  reader_sawdust | :thing(:reader)     | :school      | "the sawdust in"      | "sawdust"
  rug_sawdust    | :spot(:rug)         | :doubt       | "the sawdust in"      | "sawdust"
  dip            | :spot(:bed)         | :play        | "the dip in"          | "dip"
  chair          | :spot(:desk)        | :school      | "the chair by"        | "chair"
  boatyard       | :spot(:windowsill)  | :school      | "the boatyard from"   | "boatyard yard"
  finger_marks   | :spot(:wardrobe)    | :doubt       | "the finger marks on" | "marks"          | "along edge"
  candles        | :spot(:door_frame)  | :play        | "the candles on"      | "candles candle" | "three"
  moon           | :spot(:under_board) | :loose_board | "the moon in"         | "moon"           | "full painted"
  dad            | :room               | :play        | "Daddy in"            | "daddy dad"
}
