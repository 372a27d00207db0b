# These are made up. Lines at the top are for every airport.
visibility 1500 m
ceiling 400 ft
wind 30 kt
gust 40 kt
avoid TS FZRA +SN

# A line under an airport replaces the one above for that airport.
[EGLL]
crosswind 25 kt
tailwind 10 kt
runway 09L 089
runway 27R 269

[KJFK]
visibility 1/2 SM
ceiling 200 ft

[UUEE]
wind 15 m/s
