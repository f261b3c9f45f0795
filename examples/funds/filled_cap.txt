Awards
======
recipient    request  floor  cap  award  held back by
group lab        198      -   11     11
  project a       99      -    -      6  the cap of 11 on lab
  project b       99      -    -      5  the cap of 11 on lab
project c         99      -    -     19  its share of pool and f

30 awarded + 0 unspent = 30 in the pool

Rounds
======
pool sets aside 30 for f

f shares 30 by weight
  round 1: 30 over a total weight of 3
    lab  weight 2  offered 20  takes 11 and reaches its cap, freeing 9
    c    weight 1  offered 10  has room for more
  round 2: 19 over a total weight of 1
    c  weight 1  offered 19  takes 19

lab shares 11 by the weights in f, to fill its cap
  round 1: 11 over a total weight of 2
    a  weight 1  offered 5 1/2  takes 6, rounded up
    b  weight 1  offered 5 1/2  takes 5, rounded down

Sources
=======
project a gets 6
  6  from f > a
project b gets 5
  5  from f > b
project c gets 19
  19  from f > c
fund f collects 30
  30  from its budget
