Awards
======
recipient  request  floor  cap  award  held back by
project a    8,000      -    -  4,000  its share of pool
project b    8,000      -    -  4,667  its share of pool and climate
project c    8,000      -    -  1,333  its share of climate

10,000 awarded + 0 unspent = 10,000 in the pool

Rounds
======
pool sets aside 2,000 for climate

pool shares 8,000 by weight
  round 1: 8,000 over a total weight of 2
    a  weight 1  offered 4,000  takes 4,000
    b  weight 1  offered 4,000  takes 4,000

climate shares 2,000 by weight
  round 1: 2,000 over a total weight of 3
    b  weight 1  offered 666 2/3    takes 667, rounded up
    c  weight 2  offered 1,333 1/3  takes 1,333, rounded down

Sources
=======
project a gets 4,000
  4,000  from pool > a
project b gets 4,667
  4,000  from pool > b
    667  from climate > b
project c gets 1,333
  1,333  from climate > c
fund climate collects 2,000
  2,000  from its budget
