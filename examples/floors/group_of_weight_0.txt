Awards
======
recipient      request  floor  cap  award  held back by
faculty arts     1,000    100    -    100
  group lab      1,000      -    -    100
    project a      500      -    -     90  the weight of 0 on lab
    project b      500      -    -     10  the weight of 0 on lab
project c        1,000      -    -    900  its share of pool

1,000 awarded + 0 unspent = 1,000 in the pool

Rounds
======
pool sets aside 100 for guarantees
    arts  100

arts shares 100 by weight, toward the floor of arts
  100 left over

arts shares 100 equally, to complete the floor of arts
  round 1: 100 over a total weight of 1
    lab  weight 1  offered 100  takes 100

lab shares 100 by weight, toward the floor of arts
  round 1: 100 over a total weight of 10
    a  weight 9  offered 90  takes 90
    b  weight 1  offered 10  takes 10

pool shares 900 by weight
  round 1: 900 over a total weight of 1
    c  weight 1  offered 900  takes 900

Sources
=======
project a gets 90
  90  from the floor of arts > lab > a
project b gets 10
  10  from the floor of arts > lab > b
project c gets 900
  900  from pool > c
