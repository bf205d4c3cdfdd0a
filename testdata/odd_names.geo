# At a clearance of 200, -5V is exactly that far from GND, and FAR is a micrometre further. UNDER
# crosses GND on another layer, so only the via D"0 is near it.
rect  GND   1   1000  1000  0     0
round -5V   1   1300  500   200
track A,B   1   0     1200  1000  1200  100
round D"0   all -300  500   300
round FAR   1   500   -301  200
track UNDER 2   -100  500   900   500   100
end
