
166509100 28924 47 2 4378
