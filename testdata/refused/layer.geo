round A 0 0 0 10
