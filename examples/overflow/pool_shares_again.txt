Awards
======
recipient    request  floor  cap  award  held back by
group lab        104      -   40     40
  project a        5      -    -      5  nothing
  project b       99      -    -     35  the cap of 40 on lab

40 awarded + 60 unspent = 100 in the pool
60 of the unspent credits stayed in reserve

Rounds
======
pool shares 100 by weight
  round 1: 100 over a total weight of 1
    lab  weight 1  offered 100  takes 40 and reaches its cap, freeing 60
  60 left over

lab shares 40 by weight
  round 1: 40 over a total weight of 2
    a  weight 1  offered 20  takes 20
    b  weight 1  offered 20  takes 20

a overflows 15 into reserve

pool shares 60 by weight, from the rest of the pool
  round 1: 60 over a total weight of 1
    lab  weight 1  offered 60  takes 15 and reaches its cap, freeing 45
  45 left over

lab shares 15 by weight, from the rest of the pool
  round 1: 15 over a total weight of 1
    b  weight 1  offered 15  takes 15

pool overflows 45 into reserve

Sources
=======
project a gets 5
  5  from pool > lab > a
project b gets 35
  20  from pool > lab > b
  15  from the rest of pool > lab > b
fund reserve collects 60
  15  from the overflow of a
  45  from the overflow of pool
