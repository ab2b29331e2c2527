ache actually against allow almost apart
believe bother brass breath
certificate charge cleaning colour cut
declined dented dents direction done driven dusts
each eleven exercise
far father feels fifteen fine flames foreman form freezing fun
getting given
halves hand handwriting hardly helped her heron hollow hour humped
jargon
kid
latin leaving live
mad mallet manual meant minded minute most
nine
obviously offered outgrew outgrown
paint paperwork picture piling pleased point position press pressed prints properly
rag reconsider regret remembers revising rid row rows rubbed rules
saw screw screwed screws seams short shout shouts show side sideways singing sleep slight sloping
somebody sorry spend stapled staring stupid supposed suspect
talking though times tired touched touching trained treated
ugly unfolded usual
visitor
wear wonderful work worn wrongly
