Awards
======
recipient  request  minimum  floor  cap  award  held back by
project a       60       45      -    -     50  its share of pool
project b       60       45      -    -     50  its share of pool
project c       60       45      -    -      0  its minimum of 45

100 awarded + 0 unspent = 100 in the pool

Minimums
========
c is left out: with it, c would get 33 of its minimum of 45

Rounds
======
pool shares 100 by weight
  round 1: 100 over a total weight of 2
    a  weight 1  offered 50  takes 50
    b  weight 1  offered 50  takes 50

Sources
=======
project a gets 50
  50  from pool > a
project b gets 50
  50  from pool > b
project c gets 0
