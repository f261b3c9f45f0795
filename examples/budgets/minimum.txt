Awards
======
recipient  request  minimum  floor  cap  award  held back by
project a       80        -      -    -     40  its share of pool
project b       80       55      -    -     60  its share of pool and climate

100 awarded + 0 unspent = 100 in the pool

Rounds
======
pool sets aside 20 for climate

pool shares 80 by weight
  round 1: 80 over a total weight of 2
    a  weight 1  offered 40  takes 40
    b  weight 1  offered 40  takes 40

climate shares 20 by weight
  round 1: 20 over a total weight of 1
    b  weight 1  offered 20  takes 20

Sources
=======
project a gets 40
  40  from pool > a
project b gets 60
  40  from pool > b
  20  from climate > b
fund climate collects 20
  20  from its budget
