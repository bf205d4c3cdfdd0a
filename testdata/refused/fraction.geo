round A 1 0.5 0 10
