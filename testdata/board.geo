# A ground strip, with five tracks that end beside it, and a pad far from everything.
rect  GND   1   0     0     5000  1000
track +5V   1   1000  1300  1000  9000  300
track CLK   1   2000  1200  2000  9000  150
track D0    1   3000  1200  3000  9000  150
track D1    1   3300  1200  3300  9000  150
track D2    1   3600  1200  3600  9000  150
round RESET all 8000  5000  1200
end
