ache actually against allow almost aloud apart aren't
believe blew bother brass
care certificate charge chewed cleaning colour creaked cut
declined dented dents different direction doctor done driven dropped dusts
each easier eleven everyone exercise
face far father feels fifteen fine flames fold folds foreman form forward freezing fun furry
getting given
halves handwriting happy hardly heart helped heron himself hollow hour humped hundreds
infants irons itself
jargon
kid knowing
latin leans least leaving live longer louder
mad mallet manual match meant minded minute miss
nine nor
obviously offered often ones onto outgrew outgrown own
paint paperwork pats picture piling plain pleased point polite position press pressed print prints
properly
question
rag rags reconsider regret remembers revising rid row rows rubbed rules
sat saw screw screwed screws seams second seems short shout shouts show side sideways singing
sixteen sleep slight sloping somebody sorry sort spend staple stapled staples staring staying
straight stupid supposed suspect
taken talking though times tipping tired touched touching trained treated twenty
ugly unfinished unfolded usual
visitor visitors
wait waste wear whenever whose wonderful work working worn worse wrong wrongly
