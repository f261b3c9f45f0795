Awards
======
recipient    request  floor  cap  award  held back by
group g          100      -   60     60
  project a      100    100    -     60  the cap of 60 on g

60 awarded + 940 unspent = 1,000 in the pool

Unmet guarantees
================
recipient  guarantee  award  short by  because of
a                100     60        40  the cap of 60 on g

Rounds
======
pool sets aside 60 for guarantees
    g  60

g shares 60 in proportion to guarantees of 100
  round 1: 60 over a total weight of 100
    a  weight 100  offered 60  takes 60

pool shares 940 by weight
  940 left over

Sources
=======
project a gets 60
  60  from its own floor
