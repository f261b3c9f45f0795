Awards
======
recipient    request  floor  cap  award  held back by
group g          400      -   50     50
  project a      200     50    -     50  the cap of 50 on g
  project b      200      -    -      0  the cap of 50 on g

50 awarded + 0 unspent = 50 in the pool

Rounds
======
pool sets aside 50 for guarantees
    g  50

g sets aside 50 for guarantees
    a  50

Sources
=======
project a gets 50
  50  from its own floor
project b gets 0
