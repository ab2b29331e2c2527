// The details: whatever a description mentions that isn't a thing or a spot. Their close looks are
// in story/details.txt.
import ./mind { Idea }
import ./room { Spot, Thing }

pub type Owner = thing(Thing) | spot(Spot) | room

// "Which one?" offers them in this order, so those of things come first.
// - `since` is the idea with which the owner's description first mentions it.
// - `label` is its name, up to where its owner's goes. It mustn't fit a thing or a spot.
// - `nouns` can be typed by themselves, and `describing` are more words that can go with them.
pub table Detail    | owner: Owner            | since: Idea  | label: Str                 | nouns: Str                   | describing: Str = "" {
  stool_legs        | :thing(:stool)          | :school      | "the legs of"              | "legs leg"                   | "three"
  lid               | :thing(:trunk)          | :school      | "the round lid of"         | "lid hump"
  blankets          | :thing(:trunk)          | :school      | "the blankets in"          | "blankets blanket"
  tools             | :thing(:trunk)          | :hindsight   | "the old tools in"         | "tools tool"
  round_back        | :thing(:trunk)          | :play        | "the round back of"        | "back"                       | "his"
  book_squiggles    | :thing(:blue_book)      | :play        | "the black squiggles in"   | "squiggles squiggle"
  book_pages        | :thing(:blue_book)      | :school      | "the pages of"             | "pages page chapter"         | "every four"
  ear               | :thing(:fox)            | :play        | "the ear of"               | "ear ears"                   | "his one"
  tree              | :thing(:fox)            | :play        | "the tree in"              | "tree"
  pear_wood         | :thing(:fox)            | :hindsight   | "the pear wood of"         | "wood pear"
  knife             | :thing(:fox)            | :hindsight   | "the knife on"             | "knife"                      | "pocket"
  tooth_marks       | :thing(:fox)            | :hindsight   | "the tooth marks in"       | "marks tooth"
  teeth             | :thing(:key)            | :play        | "the teeth on"             | "teeth"                      | "its tail"
  tail              | :thing(:key)            | :play        | "the tail of"              | "tail"                       | "its"
  key_top           | :thing(:key)            | :school      | "the fish-shaped top of"   | "top"                        | "shaped like fish"
  letter_words      | :thing(:letter)         | :school      | "the long words in"        | "words word"                 | "very"
  folds             | :thing(:letter)         | :doubt       | "the folds in"             | "folds fold"
  dots              | :thing(:reader)         | :school      | "the dots in"              | "dots dot"                   | "pencil under every word"
  reader_sawdust    | :thing(:reader)         | :school      | "the sawdust in"           | "sawdust"                    | "middle every page"
  reader_words      | :thing(:reader)         | :school      | "the words in"             | "words word"                 | "every"
  reader_pages      | :thing(:reader)         | :school      | "the pages of"             | "pages page middle"          | "every"
  bag               | :thing(:reader)         | :school      | "the bag for"              | "bag"                        | "school"
  pocket            | :thing(:note)           | :school      | "the pocket for"           | "pocket"                     | "dad"
  handwriting       | :thing(:note)           | :school      | "the writing on"           | "writing handwriting joined" | "quick loopy sloping"
  wobbly_letters    | :thing(:copybook)       | :doubt       | "the wobbly letters in"    | "letters pencil"             | "huge"
  cover             | :thing(:copybook)       | :doubt       | "the cover of"             | "cover"
  staples           | :thing(:copybook)       | :doubt       | "the staples in"           | "staples staple"
  jargon            | :thing(:copybook)       | :doubt       | "the jargon in"            | "jargon words"
  copybook_pages    | :thing(:copybook)       | :doubt       | "the pages of"             | "pages page"
  your_name         | :thing(:copybook)       | :doubt       | "the name in"              | "name"                       | "own"
  unfinished_letter | :thing(:copybook)       | :doubt       | "the unfinished letter in" | "letter"                     | "you"
  last_line         | :thing(:copybook)       | :hindsight   | "the last line of"         | "line"
  boxes             | :thing(:copybook)       | :hindsight   | "the boxes in"             | "boxes box pupil age"        | "for name blank"
  picture           | :thing(:postcard)       | :hindsight   | "the picture on"           | "picture view sky"           | "harbour"
  harbour           | :thing(:postcard)       | :hindsight   | "the harbour on"           | "harbour tide"
  capitals          | :thing(:postcard)       | :hindsight   | "the capitals on"          | "capitals pencil writing"
  ruled_lines       | :thing(:postcard)       | :hindsight   | "the ruled lines on"       | "lines line"
  postcard_back     | :thing(:postcard)       | :hindsight   | "the ruled back of"        | "back"
  sheet             | :thing(:last_page)      | :hindsight   | "the sheet of"             | "sheet paper"                | "one thin worn"
  page_pencil       | :thing(:last_page)      | :hindsight   | "the pencil on"            | "pencil"
  mistakes          | :thing(:last_page)      | :hindsight   | "the mistakes on"          | "mistakes mistake"
  rug_sawdust       | :spot(:rug)             | :doubt       | "the sawdust in"           | "sawdust"
  shirts            | :spot(:rug)             | :school      | "the old shirts in"        | "shirts rags"                | "blue"
  path              | :spot(:rug)             | :hindsight   | "the worn path on"         | "path places"                | "door desk"
  dip               | :spot(:bed)             | :play        | "the dip in"               | "dip"                        | "end"
  bed_end           | :spot(:bed)             | :play        | "the end of"               | "end"
  bed_wall          | :spot(:bed)             | :doubt       | "the wall by"              | "wall"
  ash               | :spot(:bed)             | :hindsight   | "the ash of"               | "ash"
  dovetails         | :spot(:bed)             | :hindsight   | "the dovetails in"         | "dovetails dovetail"
  bed_dust          | :spot(:under_bed)       | :hindsight   | "the dust in"              | "dust"                       | "few inches"
  chair             | :spot(:desk)            | :school      | "the chair by"             | "chair"
  desk_legs         | :spot(:desk)            | :play        | "the legs of"              | "legs leg"                   | "four its"
  dents             | :spot(:desk)            | :doubt       | "the dented letters in"    | "letters dents rows pencil"  | "row"
  desk_wood         | :spot(:desk)            | :doubt       | "the wood of"              | "wood"
  drawer            | :spot(:desk)            | :truth       | "the drawer of"            | "drawer"
  boatyard          | :spot(:windowsill)      | :school      | "the boatyard from"        | "boatyard yard"
  sill_sun          | :spot(:windowsill)      | :play        | "the sun on"               | "sun"
  river             | :spot(:windowsill)      | :school      | "the river from"           | "river"                      | "bit"
  men               | :spot(:windowsill)      | :doubt       | "the men from"             | "men"                        | "trained"
  flats             | :spot(:windowsill)      | :hindsight   | "the flats from"           | "flats"
  books             | :spot(:shelf)           | :school      | "the books on"             | "books"                      | "only"
  plank             | :spot(:shelf)           | :hindsight   | "the plank of"             | "plank"                      | "one level"
  finger_marks      | :spot(:wardrobe)        | :doubt       | "the finger marks on"      | "marks"                      | "along edge"
  coat              | :spot(:wardrobe)        | :play        | "the coat in"              | "coat"                       | "his tummy"
  tummy             | :spot(:wardrobe)        | :play        | "the tummy of"             | "tummy"                      | "his"
  clothes           | :spot(:wardrobe)        | :school      | "the school clothes in"    | "clothes"
  ceiling           | :spot(:wardrobe)        | :doubt       | "the ceiling over"         | "ceiling"
  edge              | :spot(:wardrobe)        | :doubt       | "the edge of"              | "edge"
  wardrobe_wall     | :spot(:wardrobe)        | :hindsight   | "the wall behind"          | "wall"
  wardrobe_back     | :spot(:wardrobe)        | :school      | "the wooden back of"       | "back wood"
  wardrobe_top      | :spot(:wardrobe)        | :doubt       | "the dusty top of"         | "top"
  gap_dust          | :spot(:behind_wardrobe) | :school      | "the dust in"              | "dust"
  box_wall          | :spot(:post_box)        | :play        | "the wall by"              | "wall"
  little_door       | :spot(:post_box)        | :school      | "the little door of"       | "door"                       | "keyhole"
  screws            | :spot(:post_box)        | :doubt       | "the screws in"            | "screws screw"
  lettering         | :spot(:post_box)        | :hindsight   | "the lettering on"         | "lettering paint blank"
  painted_fish      | :spot(:keyhole)         | :keys        | "the tiny fish over"       | "fish"                       | "painted"
  candles           | :spot(:door_frame)      | :play        | "the candles on"           | "candles candle"             | "three"
  line              | :spot(:door_frame)      | :play        | "the line on"              | "line lines height"
  tiny_sun          | :spot(:door_frame)      | :play        | "the tiny sun on"          | "sun suns flame flames"
  printed_name      | :spot(:door_frame)      | :doubt       | "the name on"              | "name"
  door_pencil       | :spot(:door_frame)      | :hindsight   | "the pencil on"            | "pencil"                     | "his"
  low_marks         | :spot(:door_frame)      | :hindsight   | "the low marks on"         | "marks"
  high_marks        | :spot(:door_frame)      | :hindsight   | "the high marks on"        | "marks ones"
  first_word        | :spot(:door_frame)      | :truth       | "the small word on"        | "word pip"                   | "effortful"
  boards            | :spot(:corner)          | :school      | "the bare boards in"       | "boards floorboards"
  join              | :spot(:corner)          | :loose_board | "the join in"              | "join"
  moon              | :spot(:under_board)     | :loose_board | "the moon in"              | "moon"                       | "full painted"
  joists            | :spot(:under_board)     | :loose_board | "the joists in"            | "joists joist"               | "two"
  cedar             | :spot(:under_board)     | :loose_board | "the cedar in"             | "cedar lining"
  bottom            | :spot(:under_board)     | :loose_board | "the bottom of"            | "bottom"
  dad               | :room                   | :play        | "Daddy in"                 | "daddy dad"
  mum               | :room                   | :play        | "Mummy in"                 | "mummy mum"
  toast             | :room                   | :play        | "the toast in"             | "toast"
  sun               | :room                   | :play        | "the sun in"               | "sun"                        | "floor rug"
  body              | :room                   | :play        | "the feet in"              | "feet knees chin head hands hand finger thumb eyes"
  rain              | :room                   | :school      | "the rain in"              | "rain drop"
  shirt             | :room                   | :doubt       | "the clean shirt in"       | "shirt"                      | "dad"
  radio             | :room                   | :doubt       | "the radio in"             | "radio"
  house             | :room                   | :hindsight   | "the house around"         | "house"
  oblongs           | :room                   | :hindsight   | "the pale oblongs in"      | "oblongs oblong posters poster"
  bedroom           | :room                   | :hindsight   | "the bedroom in"           | "bedroom"                    | "small"
}
