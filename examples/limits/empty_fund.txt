Awards
======
recipient    request  floor  cap  award  held back by
group g          200      -   50     50
  project a      100      -    -     50  the cap of 50 on g
  project b      100      -    -      0  its share of f
project c        100      -    -     50  its share of pool

100 awarded + 0 unspent = 100 in the pool

Rounds
======
pool shares 100 by weight
  round 1: 100 over a total weight of 2
    g  weight 1  offered 50  takes 50 and reaches its cap
    c  weight 1  offered 50  has room for more
  round 2: 50 over a total weight of 1
    c  weight 1  offered 50  takes 50

g shares 50 by weight
  round 1: 50 over a total weight of 1
    a  weight 1  offered 50  takes 50

Sources
=======
project a gets 50
  50  from pool > g > a
project b gets 0
project c gets 50
  50  from pool > c
fund f collects 0
