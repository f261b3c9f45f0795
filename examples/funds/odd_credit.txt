Awards
======
recipient      request  floor  cap  award  held back by
project donor        0      -    -      0  nothing
group lab           18      -    1      1
  project a          9      -    -      1  the cap of 1 on lab
  project b          9      -    -      0  the cap of 1 on lab
project c            9      -    -      1  its share of f
project d            9      -    -      0  its share of f
project e            9      -    -      0  its share of f

2 awarded + 0 unspent = 2 in the pool

Rounds
======
pool shares 2 by weight
  round 1: 2 over a total weight of 1
    donor  weight 1  offered 2  takes 2

donor overflows 2 into f

f shares 2 by weight
  round 1: 2 over a total weight of 5
    a  weight 1  offered 2/5  takes 1, rounded up
    b  weight 1  offered 2/5  takes 0, rounded down by the cap on lab
    c  weight 1  offered 2/5  takes 1, rounded up
    d  weight 1  offered 2/5  takes 0, rounded down
    e  weight 1  offered 2/5  takes 0, rounded down

Sources
=======
project donor gets 0
project a gets 1
  1  from f > a
project b gets 0
project c gets 1
  1  from f > c
project d gets 0
project e gets 0
fund f collects 2
  2  from the overflow of donor
