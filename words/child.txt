board
card chest
dad den desk
eight
floorboard frame
gap gold
key keyhole
letter lock loopy
margaret marks
note
page pirate post postbox postcard
read reader reading
school shelf sill slot space stool
trunk typed
wardrobe windowsill wooden
