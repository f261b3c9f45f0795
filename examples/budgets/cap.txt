Awards
======
recipient        request  floor  cap  award  held back by
faculty science      900      -  450    450
  project a          900      -    -    450  the cap of 450 on science
project b            900      -    -    350  its share of pool

800 awarded + 200 unspent = 1,000 in the pool
200 of the unspent credits stayed in climate

Rounds
======
pool sets aside 300 for climate

pool shares 700 by weight
  round 1: 700 over a total weight of 2
    science  weight 1  offered 350  takes 350
    b        weight 1  offered 350  takes 350

science shares 350 by weight
  round 1: 350 over a total weight of 1
    a  weight 1  offered 350  takes 350

climate shares 300 by weight
  round 1: 300 over a total weight of 1
    science  weight 1  offered 300  takes 100 and reaches its cap, freeing 200
  200 left over

science shares 100 by the weights in climate, to fill its cap
  round 1: 100 over a total weight of 1
    a  weight 1  offered 100  takes 100

Sources
=======
project a gets 450
  350  from pool > science > a
  100  from climate > a
project b gets 350
  350  from pool > b
fund climate collects 300
  300  from its budget
