Awards
======
recipient    request  minimum  floor  cap  award  held back by
project a        100       60     20    -     40  its share of pool
group lab        210        -    100    -    100
  project b       70       60      -    -     50  the weight of 0 on lab
  project c       70       60      -    -     50  the weight of 0 on lab
  project d       70       60      -    -      0  its minimum of 60
project e        500       60      -    -    120  its share of pool

260 awarded + 0 unspent = 260 in the pool

Minimums
========
a is kept for its own floor, and gets 40 of its minimum of 60
b is kept for the floor of lab, and gets 50 of its minimum of 60
c is kept for the floor of lab, and gets 50 of its minimum of 60
d is left out: with it, d would get 33 of its minimum of 60

Rounds
======
pool sets aside 120 for guarantees
    a     20
    lab  100

lab shares 100 by weight, toward the floor of lab
  round 1: 100 over a total weight of 2
    b  weight 1  offered 50  takes 50
    c  weight 1  offered 50  takes 50

pool shares 140 by weight
  round 1: 140 over a total weight of 7
    a  weight 1  offered 20   takes 20
    e  weight 6  offered 120  takes 120

Sources
=======
project a gets 40
  20  from its own floor
  20  from pool > a
project b gets 50
  50  from the floor of lab > b
project c gets 50
  50  from the floor of lab > c
project d gets 0
project e gets 120
  120  from pool > e
