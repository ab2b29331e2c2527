a about all already and are ask asks at away
back be bear bed behind big bigger bit bite black blow blue boat book boom bounce box brown but by
bye
call came can can't candle candles cave chin climb climbing coat cold come comes corner could crack
crawl
daddy dark dip do does door down draws
ear ears eats empty end ever eyes
feel feet fell find finger first fish floor for four fox from
get giant gives go goes going good got green
had hand hands has have he head heavy help here hid hide high him his holds home hot how
if in inside is it its
just
knees knock know
leg legs lift like line lines little lives long look looked looking looks lot lots
made makes making mind moon more morning mouth move mummy
nearly never nice night no not nothing now
of on one only open opens or out
paper pat people pick pip place put
reach red right room round rug
sad safe said same say says sea see she shh shiny sits sleeping sleeps smaller smells so something
squeeze squiggle squiggles stand stands star stays step still stops story stuck sun sunny suns
table tail take tall tastes teeth than that the them then there they thin thing things think this
three thumb time tiny to toast too took top toy tree trees tummy two
under up upside
very
wag wakes walk walks wall want warm was way wet what when where which will window with word would
yet you your yours
