Awards
======
recipient     request  floor  cap  award  held back by
faculty arts      100      -    -    100
  project a       100      -    -    100  nothing
project b         350      -    -    350  nothing
project c         900      -    -    450  its share of pool and common

900 awarded + 0 unspent = 900 in the pool

Rounds
======
pool shares 900 by weight
  round 1: 900 over a total weight of 3
    arts  weight 1  offered 300  takes 300
    b     weight 1  offered 300  takes 300
    c     weight 1  offered 300  takes 300

arts shares 300 by weight
  round 1: 300 over a total weight of 1
    a  weight 1  offered 300  takes 100 and reaches its request, freeing 200
  200 left over

arts overflows 200 into common

common shares 200 by weight
  round 1: 200 over a total weight of 1
    pool  weight 1  offered 200  takes 200

pool shares 200 by weight, from common
  round 1: 200 over a total weight of 2
    b  weight 1  offered 100  takes 50 and reaches its request, freeing 50
    c  weight 1  offered 100  has room for more
  round 2: 150 over a total weight of 1
    c  weight 1  offered 150  takes 150

Sources
=======
project a gets 100
  100  from pool > arts > a
project b gets 350
  300  from pool > b
   50  from common > pool > b
project c gets 450
  300  from pool > c
  150  from common > pool > c
fund common collects 200
  200  from the overflow of arts
