boatyard brass
certificate
exercise
fifteen
handwriting hollow
manual
paperwork
