Awards
======
recipient  request  floor  cap  award  held back by
project a      800    100    -    475  its share of pool
project b      800      -    -    375  its share of pool

850 awarded + 150 unspent = 1,000 in the pool
150 of the unspent credits stayed in emergencies

Rounds
======
pool sets aside 150 for emergencies

pool sets aside 100 for guarantees
    a  100

pool shares 750 by weight
  round 1: 750 over a total weight of 2
    a  weight 1  offered 375  takes 375
    b  weight 1  offered 375  takes 375

Sources
=======
project a gets 475
  100  from its own floor
  375  from pool > a
project b gets 375
  375  from pool > b
fund emergencies collects 150
  150  from its budget
