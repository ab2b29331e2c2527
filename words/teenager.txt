actually
brass
certificate charge
declined dented direction driven dusts
exercise
far father fifteen foreman form
handwriting her heron hollow humped
jargon
kid
latin
mallet manual
outgrown
paperwork position press pressed prints
rag reconsider regret revising rows
screwed seams shout shouts singing slight sloping stapled supposed suspect
trained
ugly unfolded usual
wonderful
