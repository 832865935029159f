# The stations, in the order that a shirt passes them.
station load
station print white
station dry
station cool
station print red
station print black
station empty
station unload

# The inks, in the order that they go on. Each is printed, dried, and then cooled for some stops.
ink white cool 1
ink red cool 0
ink black cool 1

# The shirts wanted.
size S 3
size M 5
size L 4
