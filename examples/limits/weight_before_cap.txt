Awards
======
recipient      request  floor  cap  award  held back by
faculty f          400    100    -    100
  project z        200      -    -     90  the weight of 0 on z
  group g          200      -   10     10
    project a      200      -    -     10  the weight of 0 on a

100 awarded + 900 unspent = 1,000 in the pool

Rounds
======
pool sets aside 100 for guarantees
    f  100

f shares 100 by weight, toward the floor of f
  100 left over

f shares 100 by weight, to complete the floor of f
  round 1: 100 over a total weight of 1
    g  weight 1  offered 100  takes 10 and reaches its cap, freeing 90
  90 left over

g shares 10 by weight, toward the floor of f
  10 left over

g shares 10 equally, to complete the floor of f
  round 1: 10 over a total weight of 1
    a  weight 1  offered 10  takes 10

f shares 90 equally, to complete the floor of f
  round 1: 90 over a total weight of 1
    z  weight 1  offered 90  takes 90

pool shares 900 by weight
  900 left over

Sources
=======
project z gets 90
  90  from the floor of f > z
project a gets 10
  10  from the floor of f > g > a
