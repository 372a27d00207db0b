# These are made up. Lines at the top are for every airport.
visibility 1500 m
ceiling 400 ft
wind 30 kt
gust 40 kt

# A line under an airport replaces the one above for that airport.
[KJFK]
visibility 1/2 SM
ceiling 200 ft

[UUEE]
wind 15 m/s
