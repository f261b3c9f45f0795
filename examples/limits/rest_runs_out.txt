Awards
======
recipient        request  floor  cap  award  held back by
faculty science      104      -   40     35
  project a            5      -    -      5  nothing
  project b           99      -    -     30  its share of pool
project c            500      -    -     65  its share of pool and common

100 awarded + 0 unspent = 100 in the pool

Rounds
======
pool shares 100 by weight
  round 1: 100 over a total weight of 2
    science  weight 1  offered 50  takes 50
    c        weight 1  offered 50  takes 50

science shares 40 by weight
  round 1: 40 over a total weight of 2
    a  weight 1  offered 20  takes 20
    b  weight 1  offered 20  takes 20

a overflows 15 into common

science shares 10 by weight, from the rest of science
  round 1: 10 over a total weight of 1
    b  weight 1  offered 10  takes 10

common shares 15 by weight
  round 1: 15 over a total weight of 1
    c  weight 1  offered 15  takes 15

Sources
=======
project a gets 5
  5  from pool > science > a
project b gets 30
  20  from pool > science > b
  10  from the rest of science > b
project c gets 65
  50  from pool > c
  15  from common > c
fund common collects 15
  15  from the overflow of a
