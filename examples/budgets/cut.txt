Awards
======
recipient  request  floor  cap  award  held back by
project a      900    800    -    800  its share of pool
project b      900      -    -    200  its share of pool and climate

1,000 awarded + 0 unspent = 1,000 in the pool

Rounds
======
pool sets aside 200 for climate
  100 short of its budget of 300, because of too small a pool

pool sets aside 0 for emergencies
  150 short of its budget of 150, because of too small a pool

pool sets aside 800 for guarantees
    a  800

climate shares 200 by weight
  round 1: 200 over a total weight of 1
    b  weight 1  offered 200  takes 200

Sources
=======
project a gets 800
  800  from its own floor
project b gets 200
  200  from climate > b
fund climate collects 200
  200  from its budget
fund emergencies collects 0
