Awards
======
recipient  request  floor  cap  award  held back by
project a       80      -    -     50  its share of pool
project b       80      -    -     50  its share of pool

100 awarded + 0 unspent = 100 in the pool

Rounds
======
pool shares 100 by weight
  round 1: 100 over a total weight of 2
    a  weight 1  offered 50  takes 50
    b  weight 1  offered 50  takes 50

Sources
=======
project a gets 50
  50  from pool > a
project b gets 50
  50  from pool > b
fund emergencies collects 0
