# The crests of mountain ranges, sketched by hand as longitude,latitude. Each paragraph is a line.

# The Alps
6.8,44.2 6.6,45.3 7.5,46.1 9.5,46.5 11.5,46.8 13.5,47.1 15,47.4

# The Pyrenees and the Cantabrians
2.3,42.4 0.5,42.7 -1.2,42.9

-3.8,43 -6.6,42.9

# Central and southern Spain
-6,40.3 -3.6,41 -1.6,40.6

-4.6,37 -2.6,37.6

# The Apennines
10,44.3 12.2,43.6 13.7,42.2 15.7,40.5

# The Carpathians
19,49.2 22,49.2 24.7,48 26.1,46.5 25.7,45.5 23,45.3

# The Dinarides, the Pindus and the Rhodopes
15.3,45 17.6,43.8 20,42.5 20.9,40.4 21.8,38.9

23,42.2 25,41.7

# The Scandes
7,59.3 7.9,61.4 10,62.4 12.6,63.4 14.8,65.6 17.3,67.5 20.5,69.2

# The Highlands
-5,56.6 -3.6,57

# The Massif Central
2.8,45.3 3.9,44.7

# Iceland
-20.3,64.7 -16.5,64.6

# The Atlas
-8.5,31 -5,32.4 -4,33.7

-1,34.3 2.5,35.8 6.5,35.9

# Anatolia and the Caucasus
30,37.2 33.3,37 36,38 40,38.7 44,38

32,40.9 37.5,40.3 42,40.8

40,43.8 43,43 47.5,41.5

# The Urals
58,53 59,57 59.2,62 60.5,65

# Greenland
-44.5,61.5 -43,64.7 -37,67.3 -29,69.8
