Awards
======
recipient    request  floor  cap  award  held back by
project a        100    100    -     50  its share of pool
group g          200    100    -     50
  project b      100      -    -     50  its share of pool
  project c      100      -    -      0  the weight of 0 on c

100 awarded + 0 unspent = 100 in the pool

Unmet guarantees
================
recipient  guarantee  award  short by  because of
a                100     50        50  too small a pool
g                100     50        50  too small a pool

Rounds
======
pool shares 100 in proportion to guarantees of 200
  round 1: 100 over a total weight of 200
    a  weight 100  offered 50  takes 50
    g  weight 100  offered 50  takes 50

g shares 50 by weight, toward the floor of g
  round 1: 50 over a total weight of 1
    b  weight 1  offered 50  takes 50

Sources
=======
project a gets 50
  50  from its own floor
project b gets 50
  50  from the floor of g > b
project c gets 0
