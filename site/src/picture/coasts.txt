# Coasts, sketched by hand as longitude,latitude. Each paragraph is a closed ring, and a ring
# inside another is water.

# The mainland: Africa, the Mediterranean and the Black Sea
-17,21 -15,24.5 -13,27.8 -11.2,28.6 -9.7,30 -9.8,31.4 -9.2,32.5 -8.5,33.3 -6.8,34 -6.2,35.1 -5.9,35.8
-5.3,35.8 -5,35.4 -4.3,35.2 -3,35.3 -2,35.1 -1,35.7 0,35.9 1,36.5 3,36.8 4.5,36.9 5.3,36.7 6.4,37.1
7.8,36.9 8.7,36.9 9.7,37.35 10.3,37.1 10.4,36.75 11.05,37.05 11.1,36.8 10.5,36.3 10.6,35.85 11.1,35.2
10.1,34.3 10.2,33.8 11,33.7 11.4,33.2 12.5,32.8 13.3,32.9 15.2,32.4 15.7,31.4 17.5,31 19,30.3 20,30.9
20,32.1 20.9,32.7 22,32.9 23.1,32.6 23.3,32.2 25,31.9 25.2,31.5 27.3,31.4 29,30.8 30.3,31.4 31.1,31.6
31.9,31.5 32.5,31.1 34,31.2 34.7,32 35.1,33.1 35.9,34.5 35.8,35.6 35.8,36.3 36.2,36.7 35.4,36.55
34.7,36.8 33.9,36.25 32.8,36.05 31.9,36.55 30.7,36.9 30.4,36.25 29.6,36.15 28.9,36.7 27.5,36.7
28.2,37 27.3,37 27.2,37.9 26.3,38.3 26.9,38.5 26.7,39.2 26.9,39.55 26.1,39.5 26.3,40.1 27.2,40.45
29,40.4 29.3,40.8 29.1,41.2 31.2,41.1 32.3,41.75 33.3,42 35,42.05 35.5,41.65 36,41.7 36.5,41.3 38.3,40.9
39.4,41.1 40.3,40.95 41.6,41.6 41.5,42.7 40,43.4 38.7,44.3 37.4,44.75 36.8,45.3 37.6,45.6 38.2,46.1
37.8,46.65 39.2,47.1 37.5,47.05 35.8,46.6 34.9,46.1 35.2,45.4 36.5,45.4 36.3,45.05 35.4,45 34.5,44.7
33.9,44.4 33.4,44.6 33.5,45.1 32.5,45.4 33.7,45.95 32,46.15 31.7,46.6 30.8,46.5 30.2,45.8 29.7,45.3
29.6,44.85 28.8,44.55 28.55,43.45 28,43.25 27.5,42.45 28.1,41.7 28.9,41.25 28.8,41 27.6,41 26.9,40.6
26.1,40.6 25.2,41 23.8,40.75 24.3,40.15 23.7,40.2 23.6,39.95 22.8,40.55 22.6,40.1 23.3,39.2 22.7,38.85
24,38.6 24.55,38.05 24,38.1 24,37.65 23.1,37.95 23.5,37.45 22.75,37.5 23.15,36.45 22.65,36.8 22.45,36.4
22.1,37 21.7,36.8 21.65,37.4 21.1,37.9 21.6,38.25 21.1,38.4 20.7,39 20,39.7 19.35,40.4 19.55,41.7
18.6,42.4 17.5,43 16.5,43.5 15.9,43.55 15.1,44.2 14.85,45 14.35,45.3 13.9,44.8 13.55,45.4 13.65,45.75
12.35,45.45 12.5,44.95 12.3,44.4 12.7,44 13.6,43.55 14.1,42.6 15.1,41.95 16.1,41.9 15.95,41.5 17,41.1
18,40.65 18.5,40.15 18.35,39.8 17.9,40.25 17,40.5 16.5,39.7 17.15,39.35 17.1,38.9 16.55,38.7 16.5,38.35
16.05,37.93 15.7,38 15.9,38.65 16.2,38.85 15.7,39.95 15,40.2 14.8,40.65 14.1,40.85 13.7,41.25 13,41.25
12.2,41.8 11.6,42.3 11.1,42.45 10.5,43 10.2,43.9 8.8,44.42 8,43.9 7.2,43.65 6.5,43.15 5.8,43.08 5,43.35
4,43.55 3.05,43.05 3.25,42.3 3.1,41.8 2.1,41.3 1,41.05 0.7,40.6 -0.3,39.45 0.2,38.75 -0.5,38.3 -0.75,37.62
-1.6,37.4 -2.15,36.73 -4.4,36.7 -5.2,36.4 -5.6,36.05 -6.2,36.4 -6.5,36.95 -7.2,37.2 -8,37 -8.95,37.02
# The Atlantic, the North Sea and the Baltic
-8.8,38 -8.8,38.45 -9.2,38.42 -9.48,38.75 -9.35,39.35 -8.9,40.1 -8.65,41.1 -8.88,42 -8.8,42.5 -9.27,43
-8.3,43.4 -7.7,43.77 -7,43.55 -5.8,43.63 -4.5,43.4 -3.5,43.48 -1.8,43.37 -1.45,43.65 -1.15,45.4 -1.15,46.2
-2.05,46.75 -2.15,47.2 -3.1,47.55 -4.35,47.8 -4.75,48.45 -3.1,48.85 -2.7,48.55 -1.45,48.65 -1.9,49.7
-1.3,49.68 -1.1,49.35 0.1,49.35 0.2,49.7 1.5,50.15 1.65,50.9 3.4,51.4 4.1,51.95 4.55,52.4 4.75,52.95
5.6,53.3 6.8,53.45 7.3,53.68 8.4,53.6 8.9,53.9 8.65,54.35 8.9,54.5 8.55,55.3 8.1,55.55 8.2,56.75 8.65,57.1
9.4,57.17 9.95,57.58 10.55,57.72 10.3,56.7 10.9,56.4 10.2,56.05 9.6,55.45 9.6,54.9 10.1,54.45 11.05,54.38
10.85,53.98 11.5,53.98 12.5,54.45 13.45,54.65 13.7,54.15 14.3,53.9 16.1,54.27 16.8,54.6 18.3,54.83
18.7,54.37 19.6,54.45 20,54.95 21.1,55.3 21,56.5 21.6,57.45 22.55,57.75 23.5,57 24.35,57.2 24.45,58.3
23.7,58.35 23.45,59.2 24.7,59.48 25.7,59.63 27.9,59.42 28.4,59.8 30.2,59.9 28.9,60.2 28.5,60.62 26.7,60.42
25,60.15 23,59.83 22.4,60.3 21.35,60.65 21.55,61.6 21.1,62.7 21.8,63.2 23.1,63.9 24.5,64.8 25.35,64.95
25.25,65.5 24.2,65.8 22.4,65.8 21.5,65.25 21.1,64.8 21.55,64.42 20.5,63.75 18.9,63.25 17.45,62.4 17.15,61.6
17.25,60.7 18,60.55 19,59.8 18.3,59.3 17.9,58.9 16.8,58.6 16.6,57.4 16,56.2 14.7,56.15 14.2,55.85 14.3,55.42
12.95,55.38 12.95,55.65 12.55,56.25 12.9,56.55 11.8,57.6 11.2,58.5 11.1,59.1 10.6,59.6 10.25,59.05 9.5,58.9
# Norway and the Arctic
8.2,58.1 7,58 5.6,58.65 5.6,58.95 6.1,59.3 5.2,59.3 5.6,59.8 5,60.4 4.95,61.05 6.6,61.13 4.95,61.25 5.1,62.15
6.3,62.55 7.2,63 8.4,63.4 9.7,63.65 10.6,64.45 11.4,64.9 12.3,65.5 12.9,66.3 13.7,66.9 14.6,67.35 15.1,67.9
16.3,68.35 14.8,68.2 13.1,67.95 14.6,68.6 16,69.2 16.6,68.75 17.4,69.4 19,70 21.5,70.2 23.5,70.7 25.7,71.1
26.6,70.6 27.8,71.05 31,70.35 29,70.1 33,69.75 33.5,69.35 36,69.05 39.5,68.05 41,67.6 41.2,66.85 39,66.1
35.5,66.4 32.5,67.05 34.7,65.9 34.8,64.55 37.5,63.85 38,64.4 36.6,64.9 37.1,65.15 40.3,64.6 39.8,65.6 42.2,66.5
44,66.1 44.4,67 43.5,68.6 46,68.4 46.6,67.8 45,67.4 47.5,66.9 48.5,67.7 53.5,68.9 54.5,68.3 60,68.7 60.7,69.8
68,68.3 67,70.5 70,73 82,70 85,60 78,50 68,40 58,30 45,20 25,15 0,15

# The Caspian Sea
46.8,44.5 47.6,45.6 49,46.3 51.2,47.1 53,46.8 53,45.3 51.3,45.3 50.3,44.55 51.3,43.2 52.7,42.6 52.8,40.7
53.8,38.5 53.9,36.9 51.5,36.7 49,37.6 48.9,38.9 49.5,40.1 50.3,40.35 49.2,41 47.5,43 47.4,43.9

# Ladoga
31,61.55 32.5,61.1 32.8,60.5 32.3,60.15 31.2,59.95 30.6,60.7 29.95,61.15

# Onega
34.6,62.8 35.7,62.3 36.4,61.4 35.8,60.9 35.3,61.4 34.5,61.85 35,62.15

# Vänern
12.4,58.4 12.8,58.95 13.2,59.35 14.05,59.25 13.8,58.75 13.1,58.55

# Great Britain
-5.7,50.05 -5.2,50 -4.5,50.35 -3.7,50.22 -3.4,50.65 -2.45,50.58 -1.3,50.68 0.25,50.75 1,50.95 1.42,51.35
0.7,51.5 1.3,51.95 1.75,52.5 1.3,52.93 0.55,52.97 0.2,52.83 0.33,53.2 -0.1,54.1 -0.6,54.5 -1.2,54.65
-1.62,55.55 -2.2,55.92 -3.2,56 -2.6,56.3 -2.75,56.48 -2.1,57.1 -1.8,57.6 -3.3,57.7 -4.15,57.55 -3.9,57.95
-3.05,58.5 -3.1,58.65 -5,58.6 -5.3,58 -5.8,57.75 -5.7,57.3 -6.4,57.62 -6.65,57.4 -5.8,57 -6.2,56.7 -5.45,56.45
-5.75,55.32 -5.25,55.9 -4.85,55.85 -4.65,55.45 -5.15,54.9 -4.5,54.7 -3.3,54.95 -3.62,54.5 -2.9,54.05
-3.1,53.35 -4.55,53.38 -4.35,53.05 -4.7,52.8 -4.1,52.85 -4.1,52.35 -5.28,51.88 -4.9,51.62 -4.2,51.68
-3.3,51.4 -2.7,51.55 -3.05,51.2 -4.2,51.2 -4.55,50.85 -5.05,50.5

# Ireland
-6.35,52.18 -6,53 -6.3,53.95 -5.45,54.45 -6.1,55.2 -7.3,55.35 -8.3,55.13 -8.75,54.68 -8.3,54.5 -8.8,54.28
-10.05,54.25 -9.6,53.82 -10.15,53.45 -9,53.2 -9.85,52.58 -9.5,52.55 -10.45,52.15 -9.9,52.1 -10.35,51.85
-9.7,51.48 -8.4,51.7 -7.6,52.05

# Lewis
-6.25,58.5 -6.35,58 -7,57.72 -7.05,58.2

# Orkney
-3.35,58.9 -2.75,58.85 -2.6,59.25 -3.25,59.15

# Shetland
-1.3,59.9 -1.05,60.35 -0.85,60.8 -1.6,60.45

# The Faroes
-7.5,62.1 -7.05,62.35 -6.3,62.32 -6.7,61.95 -6.75,61.5

# Iceland
-22.7,63.82 -21.2,63.85 -20.1,63.55 -18.7,63.4 -17.8,63.72 -16.6,63.85 -15,64.3 -14,64.7 -13.55,65.1
-13.7,65.52 -14.75,65.78 -14.7,66.35 -15.5,66.2 -16.2,66.52 -16.6,66.12 -17.5,66.05 -18.2,66.15 -18.15,65.75
-18.9,66.17 -19.5,65.8 -20.2,66.1 -20.4,65.6 -21.15,65.35 -21.45,66 -22.5,66.45 -23.1,66.35 -22.6,66.02
-23.5,66.15 -23.7,65.75 -24.5,65.5 -22.7,65.52 -21.9,65.4 -22.4,65.15 -24,64.88 -22.5,64.75 -21.85,64.25

# Greenland
-43.8,59.8 -42.6,61 -42,62.7 -40.5,63.7 -40.2,65 -37.5,65.7 -35,66.3 -33,67.7 -31.5,68.1 -26.5,68.7 -22.3,70.1
-22,73 -35,77 -56,74 -53.5,67 -52,64.5 -49.5,62 -48,60.9 -45.5,60.5

# Zealand
11,55.7 11.7,55.95 12.45,56.1 12.62,55.65 12.2,55.45 12.35,55 11.9,54.6 11.1,54.8 11.7,55.05 11.2,55.25

# Funen
9.85,55.48 10.6,55.55 10.8,55.1 10.15,55.08

# Gotland
18.15,56.95 18.85,57.4 19.1,57.92 18.45,57.8 18.1,57.45

# Saaremaa
22,58 23.25,58.45 22.85,58.95 22.2,58.9 22.4,58.6 21.9,58.45

# Corsica
9.4,43 9.55,42.15 9.2,41.4 8.7,41.7 8.6,42.4 9.25,42.7

# Sardinia
9.25,41.22 9.8,40.55 9.58,39.15 9.1,39.2 8.75,38.9 8.38,39.2 8.48,40.25 8.18,40.9 8.6,40.85

# Sicily
15.55,38.27 15.1,37.45 15.3,37.05 15.08,36.68 14.45,36.8 14.1,37.1 12.65,37.58 12.5,38 13.25,38.2 13.8,38 14.9,38.15

# Majorca
2.38,39.58 3.1,39.93 3.45,39.7 3.08,39.3 2.7,39.5

# Crete
23.55,35.25 23.7,35.6 24.4,35.4 25.7,35.33 25.8,35.15 26.28,35.25 26.15,35 24.8,34.95 24.5,35.12

# Rhodes
27.72,35.92 27.8,36.28 28.22,36.43 28.05,36.08

# Cyprus
32.3,35.05 32.9,35.2 33,35.38 33.8,35.38 34.55,35.67 33.95,35.25 34.03,34.98 33,34.6 32.45,34.72
