about again ages ago along any anyone anywhere as asked
baby bag bare bedtime been ben better birthday blankets board boards boats boatyard books build
built bunk
called can't card carved ceiling centimetres chair chapter checked chest clank clean clothes cover
dad dads date day days dear den desk did didn't dog don't dot draw drop dusty
edge eight even every everything
finger fit fixed flat floorboard folded follow frame full
gap gets gold gone grand
had happens hard hasn't hear height hidden hiding higher holding huge
instead into isn't
job joined
keeps key keyhole kind knows
last leave left letter letters lid light lock locked loopy lost lying
man margaret marks marsh may mean men mend middle might money mornings mostly moving mr much mum
must
name nearer need next nobody note number
off old older once other over
page pages painted pencil pip pirate pocket post postbox postcard pushed
quick quit
radio raining ran read reader reading ready really river run
sawdust saying says school sent seven shaped she shelf ship shirt shirts sill since sit slot slowly
small soft some someone sometimes space started starting stay stool stopped swings
tell than these they think thought through tidied tidies today told tom touch trunk try tuesday
tuesdays turn turned turns twice type typed
until upstairs used
wants wardrobe way we week well were whatever while who whoever whole why windowsill winter without
wobbly won't wood wooden words works write writing
yard year years younger yourself
