Andromeda, Andromedids
0.14 29.1 2.1, 0.66 30.9 3.3, 1.16 35.6 2.1, 2.07 42.3 2.1, 0.95 38.5 3.9, 0.83 41.1 4.5
0 1 2 3, 2 4 5

Aquila, Aquilids
19.85 8.9 0.8, 19.77 10.6 2.7, 19.92 6.4 3.7, 19.43 3.1 3.4, 19.09 13.9 3.0, 19.10 -4.9 3.4, 19.87 1.0 3.9, 20.19 -0.8 3.2
2 0 1, 0 3 4, 3 5, 3 6 7

Aries, Arietids
2.12 23.5 2.0, 1.91 20.8 2.6, 1.89 19.3 3.9, 2.83 27.3 3.6
3 0 1 2

Auriga, Aurigids
5.28 46.0 0.1, 5.99 44.9 1.9, 6.00 37.2 2.6, 5.44 28.6 1.7, 4.95 33.2 2.7, 5.11 41.2 3.2, 5.03 43.8 3.0
0 1 2 3 4 5 0

Boötes, Boötids
14.26 19.2 0.0, 14.75 27.1 2.4, 15.26 33.3 3.5, 15.03 40.4 3.5, 14.53 38.3 3.0, 14.53 30.4 3.6, 13.91 18.4 2.7, 14.69 13.7 3.8
0 1 2 3 4 5 0, 6 0 7

Camelopardalis, Camelopardalids
5.06 60.4 4.0, 4.90 66.3 4.3, 3.84 71.3 4.6, 3.83 65.5 4.4, 3.48 59.9 4.2, 4.96 53.8 4.4
5 0 1 2 3 4

Cancer, Cancrids
8.28 9.2 3.5, 8.74 18.2 3.9, 8.97 11.9 4.3, 8.72 21.5 4.7, 8.78 28.8 4.0
0 1 2, 1 3 4

Canes Venatici, Canum Venaticids
12.93 38.3 2.9, 12.56 41.4 4.2
0 1

Canis Major, Canis Majorids
6.75 -16.7 -1.5, 6.38 -18.0 2.0, 7.05 -23.8 3.0, 7.14 -26.4 1.8, 6.98 -29.0 1.5, 7.40 -29.3 2.4
1 0 2 3 4, 3 5

Canis Minor, Canis Minorids
7.66 5.2 0.4, 7.45 8.3 2.9
0 1

Cassiopeia, Cassiopeiids
0.15 59.1 2.3, 0.68 56.5 2.2, 0.95 60.7 2.2, 1.43 60.2 2.7, 1.91 63.7 3.4
0 1 2 3 4

Cepheus, Cepheids
21.31 62.6 2.5, 21.48 70.6 3.2, 23.66 77.6 3.2, 22.83 66.2 3.5, 22.18 58.2 3.4
0 1 2 3 4 0, 1 3

Cetus, Cetids
3.04 4.1 2.5, 2.72 3.2 3.5, 2.66 0.3 4.1, 2.32 -3.0 3.5, 1.86 -10.3 3.7, 1.73 -15.9 3.5, 0.73 -18.0 2.0, 0.32 -8.8 3.6, 1.14 -10.2 3.5, 1.40 -8.2 3.6
0 1 2 3 4 5 6 7 8 9 4

Coma Berenices, Comae Berenicids
13.17 17.5 4.3, 13.20 27.9 4.2, 12.45 28.3 4.4
0 1 2

Corona Borealis, Coronids
15.55 31.4 4.1, 15.46 29.1 3.7, 15.58 26.7 2.2, 15.71 26.3 3.8, 15.83 26.1 4.6, 15.96 26.9 4.1
0 1 2 3 4 5

Corvus, Corvids
12.26 -17.5 2.6, 12.50 -16.5 2.9, 12.57 -23.4 2.7, 12.17 -22.6 3.0
0 1 2 3 0

Cygnus, Cygnids
20.69 45.3 1.3, 20.37 40.3 2.2, 19.94 35.1 3.9, 19.51 28.0 3.1, 20.77 34.0 2.5, 21.22 30.2 3.2, 19.75 45.1 2.9, 19.50 51.7 3.8
0 1 2 3, 5 4 1 6 7

Draco, Draconids
17.94 51.5 2.2, 17.51 52.3 2.8, 17.54 55.2 4.9, 17.89 56.9 3.7, 19.21 67.7 3.1, 19.80 70.3 3.8, 18.35 72.7 3.6, 17.15 65.7 3.2, 16.40 61.5 2.7, 16.03 58.6 4.0, 15.42 59.0 3.3, 14.07 64.4 3.7, 12.56 69.8 3.9, 11.52 69.3 3.8
3 0 1 2 3 4 5 6 7 8 9 10 11 12 13

Gemini, Geminids
7.58 31.9 1.6, 7.19 30.2 4.4, 6.73 25.1 3.0, 6.38 22.5 2.9, 6.25 22.5 3.3, 7.76 28.0 1.1, 7.34 22.0 3.5, 7.07 20.6 3.9, 6.63 16.4 1.9, 7.30 16.5 3.6, 6.75 12.9 3.4
4 3 2 1 0 5 6 7 8, 6 9 10

Hercules, Herculids
16.69 31.6 2.8, 16.71 38.9 3.5, 17.25 36.8 3.2, 17.00 30.9 3.9, 16.50 21.5 2.8, 17.25 24.8 3.1, 17.77 27.7 3.4, 17.94 37.3 3.9, 17.66 46.0 3.8, 16.33 46.3 3.9, 17.24 14.4 3.3
0 1 2 3 0 4 10, 3 5 6, 2 7 8, 1 9

Hydra, Hydrids
8.92 5.9 3.1, 8.78 6.4 3.4, 8.63 5.7 4.1, 8.72 3.4 4.3, 9.24 2.3 3.9, 9.66 -1.1 3.9, 9.46 -8.7 2.0, 9.86 -14.8 4.1, 10.18 -12.4 3.6, 10.44 -16.8 3.8, 10.83 -16.2 3.1
0 1 2 3 0 4 5 6 7 8 9 10

Lacerta, Lacertids
22.39 52.2 4.4, 22.52 50.3 3.8, 22.35 46.5 4.6, 22.51 43.1 4.5, 22.27 37.7 4.1
0 1 2 3 4

Leo, Leonids
10.14 12.0 1.4, 10.12 16.8 3.5, 10.33 19.8 2.0, 10.28 23.4 3.4, 9.88 26.0 3.9, 9.76 23.8 3.0, 11.24 20.5 2.6, 11.82 14.6 2.1, 11.24 15.4 3.3
5 4 3 2 1 0 8 7 6 2

Lepus, Leporids
5.55 -17.8 2.6, 5.47 -20.8 2.8, 5.09 -22.4 3.2, 5.22 -16.2 3.3, 5.78 -14.8 3.6, 5.74 -22.4 3.6
4 0 3 2 1 0, 1 5

Lynx, Lyncids
9.35 34.4 3.1, 9.31 36.8 3.8, 9.01 41.8 4.0, 8.38 43.2 4.3, 7.45 49.2 4.6, 6.95 58.4 4.4, 6.33 59.0 4.5
0 1 2 3 4 5 6

Lyra, Lyrids
18.62 38.8 0.0, 18.75 37.6 4.3, 18.83 33.4 3.5, 18.98 32.7 3.3, 18.91 36.9 4.3
0 1 2 3 4 1

Ophiuchus, Ophiuchids
17.58 12.6 2.1, 16.96 9.4 3.2, 16.24 -3.7 2.7, 16.62 -10.6 2.6, 17.17 -15.7 2.4, 17.72 4.6 2.8
0 1 2 3 4 5 0

Orion, Orionids
5.92 7.4 0.5, 5.59 9.9 3.4, 5.42 6.3 1.6, 5.53 -0.3 2.2, 5.60 -1.2 1.7, 5.68 -1.9 1.8, 5.80 -9.7 2.1, 5.24 -8.2 0.1, 5.59 -5.9 2.8, 4.83 7.0 3.2
0 1 2 3 4 5 0, 5 6 7 3, 2 9

Pegasus, Pegasids
0.14 29.1 2.1, 23.06 28.1 2.4, 23.08 15.2 2.5, 0.22 15.2 2.8, 22.69 10.8 3.4, 22.17 6.2 3.5, 21.74 9.9 2.4, 22.72 30.2 2.9, 22.83 24.6 3.5, 22.12 25.3 3.8
0 1 2 3 0, 2 4 5 6, 7 1 8 9

Perseus, Perseids
2.85 55.9 3.8, 3.08 53.5 2.9, 3.41 49.9 1.8, 3.72 47.8 3.0, 3.96 40.0 2.9, 3.90 31.9 2.9, 3.16 44.9 3.8, 3.14 41.0 2.1, 3.09 38.8 3.4
0 1 2 3 4 5, 2 6 7 8

Pisces, Piscids
1.32 27.3 4.8, 1.52 15.3 3.6, 1.76 9.2 4.3, 2.03 2.8 3.8, 1.05 7.9 4.3, 23.99 6.9 4.0, 23.67 5.6 4.1, 23.47 6.4 4.3, 23.29 3.3 3.7, 23.70 1.8 4.5
0 1 2 3 4 5 6 7 8 9 6

Taurus, Taurids
4.60 16.5 0.9, 4.48 15.9 3.4, 4.33 15.6 3.7, 4.38 17.5 3.8, 4.48 19.2 3.5, 5.44 28.6 1.7, 5.63 21.1 3.0, 4.01 12.5 3.4, 3.45 9.7 3.7, 3.79 24.1 2.9, 3.82 24.1 3.6, 3.75 24.1 3.7, 3.76 24.4 3.9
6 0 1 2 3 4 5, 2 7 8

Triangulum, Triangulids
1.88 29.6 3.4, 2.16 35.0 3.0, 2.29 33.8 4.0
0 1 2 0

Ursa Major, Ursae Majorids
13.79 49.3 1.9, 13.40 54.9 2.2, 12.90 56.0 1.8, 12.26 57.0 3.3, 11.06 61.8 1.8, 11.03 56.4 2.4, 11.90 53.7 2.4, 11.77 47.8 3.7, 11.16 44.5 3.0, 10.37 41.5 3.1, 9.55 51.7 3.2, 8.99 48.0 3.1, 9.53 63.1 3.7, 8.50 60.7 3.4
0 1 2 3 4 5 6 3, 6 7 8 9, 5 10 11, 4 12 13

Ursa Minor, Ursids
2.53 89.3 2.0, 17.54 86.6 4.4, 16.77 82.0 4.2, 15.73 77.8 4.3, 14.85 74.2 2.1, 15.35 71.8 3.0, 16.29 75.8 5.0
0 1 2 3 4 5 6 3

Virgo, Virginids
13.42 -11.2 1.0, 12.69 -1.4 2.7, 12.33 -0.7 3.9, 11.84 1.8 3.6, 12.93 3.4 3.4, 13.04 11.0 2.8, 13.58 -0.6 3.4, 14.03 1.5 4.3
3 2 1 0 6 4 1, 4 5, 6 7
