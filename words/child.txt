again ages ago along always an another any anyone anything anywhere as asked asking
baby bag bare because bedtime been before being ben better birthday blankets board boards boats
boatyard books born borrow borrowed build builds built bunk
call called calls card carved case ceiling centimetres chair chapter checked chest clank clean
clothes copying cover cried
dad dads date day days dear deep den desk did didn't doesn't dog don't dot dots downstairs draw drop
dust dusty
edge eight either else enough even every everything explain
family filled finger fit fits fixed flame flat floorboard floorboards folded follow forgive found
frame full
gap gave gets gold gone grand grey grow
happens hard hasn't haven't hear height hidden hiding higher hint holding huge
instead into isn't itch
job joined
keep keeps kept key keyhole kick kind kitchen knew knocked knows
last learning leave left let lets letter letters lid lie light listen listens lock locked loopy lost
lots lying
make man many margaret marks marsh may me mean men mend middle might mind money mornings mostly
moving mr much mum must
name nearer need next nobody note number
off oh old older once other over
page pages painted part pencil pirate pocket post postbox postcard pretend pretended pulled pulling
purpose pushed
quick quiet quit
radio rain raining ran read reader reading ready really river run
sawdust saying school seem sent seven shaped she shelf ship shirt shirts should shut sick sill since
sit size sliding slot slowly small sneeze sniff soft some someone sometimes space stairs standing
started starting stay stool stop stopped strong swimming swings
takes tell these thinking those thought through tidied tidies today together told tom tonight touch
tried trunk try tuesday tuesdays turn turned turning turns twice type typed
until upstairs used
wants wardrobe wasn't we week well went were whatever while who whoever whole why windowsill winter
without wobbly woman won't wood wooden words works write writing wrote
yard year years yellow you're younger yourself
