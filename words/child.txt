again ages ago along always an another any anyone anything anywhere as asked asking
baby bag bare because bedtime been before being ben better birthday bites blanket blankets board
boards boats boatyard books born borrow borrowed breath build builds built bunk
called calls card carved case ceiling centimetres chair chapter checked chest clank clean clothes
copying cover cried
dad dads date day days dear deep den desk did didn't doesn't dog don't dot dots downstairs draw drop
drying dust dusty
easy edge eight either else enough even every everything explain
family filled finds fish-shaped fit fits fixed flame flat floorboard floorboards folded follow
forgive found frame full
gap gave gets gold gone grand grey grow
happens hard hasn't haven't hear height her hidden hiding higher hint holding huge hump
ill instead into isn't itch itches
job joined
keep keeps kept key keyhole kick kind kitchen knew knocked knows
last learning leave left let lets letter letters lid lie light liked listen listens lock locked
loopy lost lying
make man many margaret marks marsh may me mean men mend middle might money mornings most mostly
moving mr much mum must
name nearer need next nobody none note number
off oh old older once other over
page pages painted part pencil pirate pocket post postbox postcard pretend pretended pulled pulling
purpose pushed
quick quiet quit
radio rain raining ran read reader reading ready really rest river run runs
sawdust saying school seem sent seven shaped sharp shelf ship shirt shirts should shut sick sill
since sit size slides sliding slot slowly small smell sneeze sniff soft some someone sometimes sound
space stairs standing start started starting stay stool stop stopped strong suck surprised swim
swimming swings
takes tell themselves these thick thinking those thought through tidied tidies today together told
tom tonight touch tried trunk try tuesday tuesdays turn turned turning turns twice type typed
unless until upstairs used
wants wardrobe wash wasn't we week well went were whatever while who whoever whole why win
windowsill winter without wobble wobbly woman won't wonder wood wooden words works write writing
wrote
yard year years yellow you're younger yourself
