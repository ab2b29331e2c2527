a all and are at away
back bear bed behind big bit blue boat book box brown but by
can candles cave chin climb coat cold come comes corner crack crawl
daddy dark dip do does door down draws
ear eats empty end ever
feel feet fish floor for four fox
get giant go goes green
hands has have he head heavy here high him his how
if in inside is it its
just
knees know
legs lift like line little lives long look looked looking
made makes morning mouth mummy
nearly never nice night no not nothing
of on one only open opens out
paper people place
reach red right room round rug
sad safe said sea see shh shiny sits sleeping sleeps smells so something squeeze squiggle squiggles
stands star stays step sun sunny
table tail take tall tastes teeth the them then there thin things this three time tiny to too top
toy tree trees tummy two
under up
very
wakes walks wall warm was what when where window with would
you your yours
