about again along as asked
bag bare be bedtime been birthday blankets board boards boatyard books built bunk
came can't card carved ceiling centimetres chair checked chest clank clean clothes could cover
dad dads date days den desk did didn't don't dot draw dusty
edge eight even every everything
fell finger fit fixed flat floorboard folded follow frame from full
gap gold gone good got grand
had happens hard hasn't hear height hiding higher home huge
instead into isn't
job joined
key keyhole kind
last leave left letter letters lid lock locked looks loopy lost
margaret marks men middle mornings mostly move moving much mum must
name next nobody note now number
old older once other over
page painted pencil pirate pocket post postbox postcard pushed put
quick
radio raining ran read reader reading river
same sawdust say saying says school sent seven shaped she shelf ship shirt shirts sill slot slowly
soft some someone sometimes space started still stool stopped story
that these think thought through tidied tidies today told touch trunk tuesday tuesdays turned typed
until upstairs used
wants wardrobe way were whatever which while who why will windowsill winter without wobbly won't
wood wooden word words works write writing
year years yet yourself
