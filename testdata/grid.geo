# Net N is a round pad in row N / 6 and column N % 6. The gap along a row or a column is 600.
round N0 1 0 0 400
round N1 1 1000 0 400
round N2 1 2000 0 400
round N3 1 3000 0 400
round N4 1 4000 0 400
round N5 1 5000 0 400
round N6 1 0 1000 400
round N7 1 1000 1000 400
round N8 1 2000 1000 400
round N9 1 3000 1000 400
round N10 1 4000 1000 400
round N11 1 5000 1000 400
round N12 1 0 2000 400
round N13 1 1000 2000 400
round N14 1 2000 2000 400
round N15 1 3000 2000 400
round N16 1 4000 2000 400
round N17 1 5000 2000 400
round N18 1 0 3000 400
round N19 1 1000 3000 400
round N20 1 2000 3000 400
round N21 1 3000 3000 400
round N22 1 4000 3000 400
round N23 1 5000 3000 400
round N24 1 0 4000 400
round N25 1 1000 4000 400
round N26 1 2000 4000 400
round N27 1 3000 4000 400
round N28 1 4000 4000 400
round N29 1 5000 4000 400
round N30 1 0 5000 400
round N31 1 1000 5000 400
round N32 1 2000 5000 400
round N33 1 3000 5000 400
round N34 1 4000 5000 400
round N35 1 5000 5000 400
end
