Awards
======
recipient     request  minimum  floor  cap  award  held back by
faculty arts      530        -      -    -     30
  project a        30        -      -    -     30  nothing
  project b       500      300      -    -      0  its minimum of 300
project c         150      140      -    -    150  nothing

180 awarded + 20 unspent = 200 in the pool
20 of the unspent credits stayed in common

Minimums
========
b is left out: with it, b would get 70 of its minimum of 300

Rounds
======
pool shares 200 by weight
  round 1: 200 over a total weight of 2
    arts  weight 1  offered 100  takes 100
    c     weight 1  offered 100  takes 100

arts shares 100 by weight
  round 1: 100 over a total weight of 1
    a  weight 1  offered 100  takes 30 and reaches its request, freeing 70
  70 left over

arts overflows 70 into common

common shares 70 by weight
  round 1: 70 over a total weight of 1
    c  weight 1  offered 70  takes 50 and reaches its request, freeing 20
  20 left over

Sources
=======
project a gets 30
  30  from pool > arts > a
project b gets 0
project c gets 150
  100  from pool > c
   50  from common > c
fund common collects 70
  70  from the overflow of arts
