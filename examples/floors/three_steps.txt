Awards
======
recipient      request  floor  cap  award  held back by
faculty arts       290    100    -    100
  project a         20      -    -     20  nothing
  group x           90      -    -     60
    project p       90      -    -     60  the weight of 0 on p
  group y           90      -    -     20
    project q       90      -    -     20  the weight of 0 on q
  project z         90      -    -      0  the weight of 0 on z
project c        1,000      -    -    900  its share of pool

1,000 awarded + 0 unspent = 1,000 in the pool

Rounds
======
pool sets aside 100 for guarantees
    arts  100

arts shares 100 by weight, toward the floor of arts
  round 1: 100 over a total weight of 1
    a  weight 1  offered 100  takes 20 and reaches its request, freeing 80
  80 left over

arts shares 80 by weight, to complete the floor of arts
  round 1: 80 over a total weight of 4
    x  weight 3  offered 60  takes 60
    y  weight 1  offered 20  takes 20

x shares 60 by weight, toward the floor of arts
  60 left over

x shares 60 equally, to complete the floor of arts
  round 1: 60 over a total weight of 1
    p  weight 1  offered 60  takes 60

y shares 20 by weight, toward the floor of arts
  20 left over

y shares 20 equally, to complete the floor of arts
  round 1: 20 over a total weight of 1
    q  weight 1  offered 20  takes 20

pool shares 900 by weight
  round 1: 900 over a total weight of 1
    c  weight 1  offered 900  takes 900

Sources
=======
project a gets 20
  20  from the floor of arts > a
project p gets 60
  60  from the floor of arts > x > p
project q gets 20
  20  from the floor of arts > y > q
project z gets 0
project c gets 900
  900  from pool > c
