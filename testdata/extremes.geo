# The largest numbers that are allowed. The gap is just over 91,421,356.
track A 1 -100000000 -100000000 100000000 100000000 0
round B 1 100000000 -100000000 100000000
end
