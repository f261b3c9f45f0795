Awards
======
recipient    request  floor  cap  award  held back by
group lab        180     80    -     50
  project a       90      -   30     30  the cap of 30 on a
  project b       90     25   20     20  the cap of 20 on b
project c        500      -    -    150  its share of pool

200 awarded + 0 unspent = 200 in the pool

Unmet guarantees
================
recipient  guarantee  award  short by  because of
lab               80     50        30  the caps inside it
b                 25     20         5  the cap of 20 on b

Rounds
======
pool sets aside 50 for guarantees
    lab  50

lab sets aside 20 for guarantees
    b  20

lab shares 30 by weight, toward the floor of lab
  round 1: 30 over a total weight of 1
    a  weight 1  offered 30  takes 30 and reaches its cap

pool shares 150 by weight
  round 1: 150 over a total weight of 1
    c  weight 1  offered 150  takes 150

Sources
=======
project a gets 30
  30  from the floor of lab > a
project b gets 20
  20  from its own floor
project c gets 150
  150  from pool > c
