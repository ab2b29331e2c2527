actually always
before brass
certificate charge
declined dented direction driven dusts
eleven exercise
far father fifteen foreman form
getting
handwriting hardly her heron hollow humped
jargon
kid
latin
mallet manual meant minded
nine
outgrew outgrown
paperwork picture pleased position press pressed prints
rag reconsider regret revising rid rows
screwed seams shout shouts show singing sleep slight sloping stapled supposed suspect
though times tired trained
ugly unfolded usual
wonderful
