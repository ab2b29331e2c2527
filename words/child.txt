again ages ago along an another any anyone anywhere as asked asking
baby bag bare because bedtime been being ben better birthday blankets board boards boats boatyard
books borrow borrowed build built bunk
call called calls card carved ceiling centimetres chair chapter checked chest clank clean clothes
copying cover
dad dads date day days dear deep den desk did didn't doesn't dog don't dot dots downstairs draw drop
dusty
edge eight either else enough even every everything explain
family filled finger fit fits fixed flat floorboard folded follow forgive found frame full
gap gets gold gone grand
had happens hard hasn't hear height hidden hiding higher hint holding huge
instead into isn't
job joined
keep keeps kept key keyhole kind kitchen knows
last learning leave left letter letters lid light lock locked loopy lost lying
make man margaret marks marsh may me mean men mend middle might money mornings mostly moving mr much
mum must
name nearer need next nobody note number
off oh old older once other over
page pages painted pencil pirate pocket post postbox postcard pretend pretended pushed
quick quiet quit
radio raining ran read reader reading ready really river run
sawdust saying school sent seven shaped she shelf ship shirt shirts should sick sill since sit size
slot slowly small sneeze soft some someone sometimes space stairs started starting stay stool stop
stopped swings
takes tell than these they those thought through tidied tidies today together told tom tonight touch
trunk try tuesday tuesdays turn turned turning turns twice type typed
until upstairs used
wants wardrobe wasn't we week well went were whatever while who whoever whole why windowsill winter
without wobbly woman won't wood wooden words works write writing wrote
yard year years yellow you're younger yourself
