round A 1 0 0 -10
