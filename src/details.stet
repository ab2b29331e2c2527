// The details: whatever a description mentions that isn't a thing or a spot. Their close looks are
// in story/details.txt.
import ./mind { Idea }
import ./room { Spot, Thing }

pub type Owner = thing(Thing) | spot(Spot) | room

// "Which one?" offers them in this order, so those of things come first.
// - `since` is the idea with which the owner's description first mentions it.
// - `label` is its name, up to where its owner's goes.
// - `nouns` can be typed by themselves, and `describing` are more words that can go with them.
pub table Detail | owner: Owner            | since: Idea  | label: Str              | nouns: Str                  | describing: Str = "" {
  dots           | :thing(:reader)         | :school      | "the dots in"           | "dots dot"                  | "pencil"
  reader_sawdust | :thing(:reader)         | :school      | "the sawdust in"        | "sawdust"
  rug_sawdust    | :spot(:rug)             | :doubt       | "the sawdust in"        | "sawdust"
  shirts         | :spot(:rug)             | :school      | "the old shirts in"     | "shirts rags"               | "blue"
  path           | :spot(:rug)             | :hindsight   | "the worn path on"      | "path places"
  dip            | :spot(:bed)             | :play        | "the dip in"            | "dip"
  bed_end        | :spot(:bed)             | :play        | "the end of"            | "end"
  bed_wall       | :spot(:bed)             | :doubt       | "the wall by"           | "wall"
  ash            | :spot(:bed)             | :hindsight   | "the ash of"            | "ash"
  dovetails      | :spot(:bed)             | :hindsight   | "the dovetails in"      | "dovetails dovetail"
  bed_dust       | :spot(:under_bed)       | :hindsight   | "the dust in"           | "dust"                      | "few inches"
  chair          | :spot(:desk)            | :school      | "the chair by"          | "chair"
  desk_legs      | :spot(:desk)            | :play        | "the legs of"           | "legs leg"                  | "four its"
  dents          | :spot(:desk)            | :doubt       | "the dented letters in" | "letters dents rows pencil" | "row"
  desk_wood      | :spot(:desk)            | :doubt       | "the wood of"           | "wood"
  drawer         | :spot(:desk)            | :truth       | "the drawer of"         | "drawer"
  boatyard       | :spot(:windowsill)      | :school      | "the boatyard from"     | "boatyard yard"
  sill_sun       | :spot(:windowsill)      | :play        | "the sun on"            | "sun"
  river          | :spot(:windowsill)      | :school      | "the river from"        | "river"                     | "bit"
  men            | :spot(:windowsill)      | :doubt       | "the men from"          | "men"                       | "trained"
  flats          | :spot(:windowsill)      | :hindsight   | "the flats from"        | "flats"
  books          | :spot(:shelf)           | :school      | "the books on"          | "books"                     | "only"
  plank          | :spot(:shelf)           | :hindsight   | "the plank of"          | "plank"                     | "one level"
  finger_marks   | :spot(:wardrobe)        | :doubt       | "the finger marks on"   | "marks"                     | "along edge"
  coat           | :spot(:wardrobe)        | :play        | "the coat in"           | "coat"
  tummy          | :spot(:wardrobe)        | :play        | "the tummy of"          | "tummy"                     | "his"
  clothes        | :spot(:wardrobe)        | :school      | "the school clothes in" | "clothes"
  ceiling        | :spot(:wardrobe)        | :doubt       | "the ceiling over"      | "ceiling"
  edge           | :spot(:wardrobe)        | :doubt       | "the edge of"           | "edge"
  wardrobe_wall  | :spot(:wardrobe)        | :hindsight   | "the wall behind"       | "wall"
  gap_dust       | :spot(:behind_wardrobe) | :school      | "the dust in"           | "dust"
  box_wall       | :spot(:post_box)        | :play        | "the wall by"           | "wall"
  little_door    | :spot(:post_box)        | :school      | "the little door of"    | "door"
  screws         | :spot(:post_box)        | :doubt       | "the screws in"         | "screws screw"
  lettering      | :spot(:post_box)        | :hindsight   | "the lettering on"      | "lettering paint blank"
  painted_fish   | :spot(:keyhole)         | :keys        | "the tiny fish over"    | "fish"                      | "painted"
  candles        | :spot(:door_frame)      | :play        | "the candles on"        | "candles candle"            | "three"
  line           | :spot(:door_frame)      | :play        | "the line on"           | "line lines height"
  tiny_sun       | :spot(:door_frame)      | :play        | "the tiny sun on"       | "sun suns flame flames"
  printed_name   | :spot(:door_frame)      | :doubt       | "the name on"           | "name"
  door_pencil    | :spot(:door_frame)      | :hindsight   | "the pencil on"         | "pencil"                    | "his"
  low_marks      | :spot(:door_frame)      | :hindsight   | "the low marks on"      | "marks"
  high_marks     | :spot(:door_frame)      | :hindsight   | "the high marks on"     | "marks ones"
  first_word     | :spot(:door_frame)      | :truth       | "the small word on"     | "word pip"                  | "effortful"
  boards         | :spot(:corner)          | :school      | "the bare boards in"    | "boards floorboards"
  join           | :spot(:corner)          | :loose_board | "the join in"           | "join"
  moon           | :spot(:under_board)     | :loose_board | "the moon in"           | "moon"                      | "full painted"
  joists         | :spot(:under_board)     | :loose_board | "the joists in"         | "joists joist"              | "two"
  cedar          | :spot(:under_board)     | :loose_board | "the cedar in"          | "cedar lining"
  bottom         | :spot(:under_board)     | :loose_board | "the bottom of"         | "bottom"
  dad            | :room                   | :play        | "Daddy in"              | "daddy dad"
}
