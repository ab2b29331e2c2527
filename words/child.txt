about again along any as asked
bag bare bedtime been birthday blankets board boards boatyard books built bunk
came can't card carved ceiling centimetres chair checked chest clank clean clothes could cover
dad dads date days den desk did didn't don't dot draw drop dusty
edge eight even every everything
fell finger fit fixed flat floorboard folded follow frame full
gap gets gold gone got grand
had happens hard hasn't hear height hidden hiding higher holding home huge
instead into isn't
job joined
key keyhole kind
last leave left letter letters lid light lock locked looks loopy lost lying
margaret marks men middle mornings mostly moving much mum must
name nearer next nobody note number
off old older once other over
page painted pencil pirate pocket post postbox postcard pushed
quick quit
radio raining ran read reader reading river
same sawdust saying says school sent seven shaped she shelf ship shirt shirts sill since sit slot
slowly soft some someone sometimes space started stay stool stopped story swings
these think thought through tidied tidies today told touch trunk tuesday tuesdays turn turned turns
type typed
until upstairs used
wants wardrobe way were whatever while who why windowsill winter without wobbly won't wood wooden
words works write writing
year years younger yourself
