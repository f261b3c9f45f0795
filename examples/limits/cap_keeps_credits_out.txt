Awards
======
recipient        request  floor  cap  award  held back by
faculty science    1,050      -  500    300
  project a           50      -    -     50  nothing
  project b        1,000      -    -    250  the cap of 500 on science, part of which overflowed
project c          1,000      -    -    700  its share of pool

1,000 awarded + 200 unspent = 1,200 in the pool
200 of the unspent credits stayed in spare

Rounds
======
pool shares 1,200 by weight
  round 1: 1,200 over a total weight of 2
    science  weight 1  offered 600  takes 500 and reaches its cap, freeing 100
    c        weight 1  offered 600  has room for more
  round 2: 700 over a total weight of 1
    c  weight 1  offered 700  takes 700

science shares 500 by weight
  round 1: 500 over a total weight of 2
    a  weight 1  offered 250  takes 250
    b  weight 1  offered 250  takes 250

a overflows 200 into spare

Sources
=======
project a gets 50
  50  from pool > science > a
project b gets 250
  250  from pool > science > b
project c gets 700
  700  from pool > c
fund spare collects 200
  200  from the overflow of a
