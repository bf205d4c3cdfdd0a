# Each pair of nets, such as A and a, is far from the others. The comment gives its gap.

# Parallel tracks: 100
track A 1 0 0 5000 0 200
track a 1 0 300 5000 300 200
# Round pads, one with an odd diameter: 399.5
round B 1 100000 0 101
round b 1 100300 400 100
# The corners of rectangles, one given highest corner first: 50
rect C 1 200000 0 200100 100
rect c 1 200500 500 200130 140
# Tracks that cross: 0
track D 1 300000 0 305000 5000 0
track d 1 300000 5000 305000 0 0
# A pad inside a rectangle: 0
rect E 1 400000 0 405000 5000
round e 1 402500 2500 10
# A slanting track that passes a corner: 170
rect F 1 499000 -1000 500000 0
track f 1 499100 975 500900 -375 140
# A through-hole pad and a track on an inner layer: 25
round G all 600000 0 1000
track g 3 600600 -900 600600 900 150
# The same place on different layers: never near
round H 1 700000 0 500
round h 2 700000 0 500
end
