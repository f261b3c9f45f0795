Awards
======
recipient        request  minimum  floor  cap  award  held back by
faculty science   12,300        -      -    -  3,100
  project a        5,000    1,200      -    -  1,400  its share of pool
  project b          300      300      -    -    300  nothing
  project c        5,000        -      -    -  1,400  its share of pool
  project d        2,000    2,000      -    -      0  its minimum of 2,000
faculty arts       4,901        -      -    -    900
  project e        4,001    1,001      -    -      0  its minimum of 1,001
  project f          900      225      -    -    900  nothing

4,000 awarded + 0 unspent = 4,000 in the pool

Minimums
========
d is left out: with it, d would get 933 of its minimum of 2,000
e is left out: with it, e would get 500 of its minimum of 1,001

Rounds
======
pool shares 4,000 by weight
  round 1: 4,000 over a total weight of 4
    science  weight 3  offered 3,000  has room for more
    arts     weight 1  offered 1,000  takes 900 and fills up, freeing 100
  round 2: 3,100 over a total weight of 3
    science  weight 3  offered 3,100  takes 3,100

science shares 3,100 by weight
  round 1: 3,100 over a total weight of 3
    a  weight 1  offered 1,033 1/3  has room for more
    b  weight 1  offered 1,033 1/3  takes 300 and reaches its request, freeing 733 1/3
    c  weight 1  offered 1,033 1/3  has room for more
  round 2: 2,800 over a total weight of 2
    a  weight 1  offered 1,400  takes 1,400
    c  weight 1  offered 1,400  takes 1,400

arts shares 900 by weight
  round 1: 900 over a total weight of 1
    f  weight 1  offered 900  takes 900 and reaches its request

Sources
=======
project a gets 1,400
  1,400  from pool > science > a
project b gets 300
  300  from pool > science > b
project c gets 1,400
  1,400  from pool > science > c
project d gets 0
project e gets 0
project f gets 900
  900  from pool > arts > f
