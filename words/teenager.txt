brass
certificate charge
declined dented direction driven dusts
exercise
fifteen foreman form
handwriting heron hollow humped
jargon
kid
latin
mallet manual
outgrown
paperwork position press pressed prints
rag reconsider regret revising rows
screwed seams slight sloping stapled supposed suspect
trained
ugly unfolded usual
wonderful
