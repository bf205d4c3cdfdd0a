track A 1 0 0 5 5 10 10
