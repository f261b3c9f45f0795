Awards
======
recipient    request  floor  cap  award  held back by
group lab        114      -   40     40
  project a        5      -    -      5  nothing
  project b       99      -    -     25  the cap of 40 on lab
  project c       10      -    -     10  nothing

40 awarded + 60 unspent = 100 in the pool
5 of the unspent credits stayed in common

Rounds
======
pool shares 100 by weight
  round 1: 100 over a total weight of 1
    lab  weight 1  offered 100  takes 40 and reaches its cap, freeing 60
  60 left over

lab shares 40 by weight
  round 1: 40 over a total weight of 2
    a  weight 1  offered 20  takes 20
    b  weight 1  offered 20  takes 20

a overflows 15 into common

common shares 15 by weight
  round 1: 15 over a total weight of 1
    c  weight 1  offered 15  takes 10 and reaches its request, freeing 5
  5 left over

pool shares 60 by weight, from the rest of the pool
  round 1: 60 over a total weight of 1
    lab  weight 1  offered 60  takes 5 and reaches its cap, freeing 55
  55 left over

lab shares 5 by weight, from the rest of the pool
  round 1: 5 over a total weight of 1
    b  weight 1  offered 5  takes 5

Sources
=======
project a gets 5
  5  from pool > lab > a
project b gets 25
  20  from pool > lab > b
   5  from the rest of pool > lab > b
project c gets 10
  10  from common > c
fund common collects 15
  15  from the overflow of a
