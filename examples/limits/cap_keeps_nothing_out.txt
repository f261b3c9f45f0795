Awards
======
recipient        request  floor  cap  award  held back by
faculty science    1,050      -  500    300
  project a           50      -    -     50  nothing
  project b        1,000      -    -    250  its share of pool
project c          1,000      -    -    500  its share of pool

800 awarded + 200 unspent = 1,000 in the pool
200 of the unspent credits stayed in spare

Rounds
======
pool shares 1,000 by weight
  round 1: 1,000 over a total weight of 2
    science  weight 1  offered 500  takes 500
    c        weight 1  offered 500  takes 500

science shares 500 by weight
  round 1: 500 over a total weight of 2
    a  weight 1  offered 250  takes 250
    b  weight 1  offered 250  takes 250

a overflows 200 into spare

Sources
=======
project a gets 50
  50  from pool > science > a
project b gets 250
  250  from pool > science > b
project c gets 500
  500  from pool > c
fund spare collects 200
  200  from the overflow of a
