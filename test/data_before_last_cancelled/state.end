
67149562 41179 49 2 5008
