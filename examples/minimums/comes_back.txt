Awards
======
recipient  request  minimum  floor  cap  award  held back by
project a       80       60      -    -     80  nothing
project b      200      150      -    -      0  its minimum of 150

80 awarded + 20 unspent = 100 in the pool

Minimums
========
b is left out: with it, b would get 90 of its minimum of 150

Rounds
======
pool shares 100 by weight
  round 1: 100 over a total weight of 1
    a  weight 1  offered 100  takes 80 and reaches its request, freeing 20
  20 left over

Sources
=======
project a gets 80
  80  from pool > a
project b gets 0
