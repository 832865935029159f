# The stations, in the order that a shirt passes them.
station load
station print white
station dry
station cool
station print yellow
station print red
station print blue
station print black
station dry
station cool
station empty
station unload

# The white base is dried. The other colors go on one another wet, and are dried together.
ink white cool 1
ink yellow wet
ink red wet
ink blue wet
ink black cool 0

# The shirts wanted.
size S 24
size M 48
size L 48
size XL 24

# The screens pick up wet ink, and in time they smear.
wipe every 48 for 60
