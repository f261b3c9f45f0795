Awards
======
recipient        request  floor  cap  award  held back by
faculty science      104      -   40     40
  project a            5      -    -      5  nothing
  project b           99      -    -     35  the cap of 40 on science
project c            500      -    -    160  its share of pool and common

200 awarded + 0 unspent = 200 in the pool

Rounds
======
pool shares 200 by weight
  round 1: 200 over a total weight of 2
    science  weight 1  offered 100  takes 100
    c        weight 1  offered 100  takes 100

science shares 40 by weight
  round 1: 40 over a total weight of 2
    a  weight 1  offered 20  takes 20
    b  weight 1  offered 20  takes 20

a overflows 15 into common

science shares 15 by weight, from the rest of science
  round 1: 15 over a total weight of 1
    b  weight 1  offered 15  takes 15

science overflows 45 into common

common shares 60 by weight
  round 1: 60 over a total weight of 1
    c  weight 1  offered 60  takes 60

Sources
=======
project a gets 5
  5  from pool > science > a
project b gets 35
  20  from pool > science > b
  15  from the rest of science > b
project c gets 160
  100  from pool > c
   60  from common > c
fund common collects 60
  15  from the overflow of a
  45  from the overflow of science
