brass
certificate charge
dented direction dusts
exercise
fifteen form
handwriting hollow humped
jargon
kid
manual
outgrown
paperwork press pressed prints
rag revising rows
screwed sloping stapled supposed
trained
ugly unfolded
