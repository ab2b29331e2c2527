a all and are
bear bed behind big blue boat book box
can cave corner crack
daddy dark do door
fish floor fox
giant go green
high
in is it
little look
mouth
no not
of on
paper place
red rug
shiny sleeping squiggle squiggles star step sunny
table the three top toy
under up
window
you your
