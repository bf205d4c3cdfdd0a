round A 1 0 0 10
arc A 1 0 0 10
