Awards
======
recipient     request  floor  cap  award  held back by
faculty arts       90      -    -     65
  project a        90     30    -     65  its share of pool
project b          90      -    -     35  its share of pool

100 awarded + 0 unspent = 100 in the pool

Rounds
======
pool sets aside 30 for guarantees
    arts  30

arts sets aside 30 for guarantees
    a  30

pool shares 70 by weight
  round 1: 70 over a total weight of 2
    arts  weight 1  offered 35  takes 35
    b     weight 1  offered 35  takes 35

arts shares 35 by weight
  round 1: 35 over a total weight of 1
    a  weight 1  offered 35  takes 35

Sources
=======
project a gets 65
  30  from its own floor
  35  from pool > arts > a
project b gets 35
  35  from pool > b
