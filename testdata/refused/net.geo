round Z 1 0 0 10
