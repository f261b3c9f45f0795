Awards
======
recipient    request  minimum  floor  cap  award  held back by
group lab        120        -      -    -      0
  project a       80       70      -    -      0  its minimum of 70
  project b       40       30      -    -      0  its minimum of 30
project c         80       60      -    -     80  nothing
project d        100        -      -    -     40  its share of pool
project e         50       20      -    -      0  the weight of 0 on e

120 awarded + 0 unspent = 120 in the pool

Minimums
========
a is left out: with it, a would get 48 of its minimum of 70
b is left out: with it, c would get 53 of its minimum of 60

Rounds
======
pool shares 120 by weight
  round 1: 120 over a total weight of 3
    c  weight 2  offered 80  takes 80 and reaches its request
    d  weight 1  offered 40  has room for more
  round 2: 40 over a total weight of 1
    d  weight 1  offered 40  takes 40

Sources
=======
project a gets 0
project b gets 0
project c gets 80
  80  from pool > c
project d gets 40
  40  from pool > d
project e gets 0
