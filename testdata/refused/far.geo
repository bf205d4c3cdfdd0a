rect A 1 0 0 100000001 5
