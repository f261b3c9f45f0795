Awards
======
recipient  request  floor  cap  award  held back by
project a      100      -    -    100  nothing
project b      900      -    -    600  its share of pool and second
project c      300      -    -    300  nothing

1,000 awarded + 0 unspent = 1,000 in the pool

Rounds
======
pool sets aside 120 for first

pool sets aside 80 for second

pool shares 800 by weight
  round 1: 800 over a total weight of 2
    a  weight 1  offered 400  takes 400
    b  weight 1  offered 400  takes 400

a overflows 300 into first

first shares 420 by weight
  round 1: 420 over a total weight of 1
    c  weight 1  offered 420  takes 300 and reaches its request, freeing 120
  120 left over

first overflows 120 into second

second shares 200 by weight
  round 1: 200 over a total weight of 1
    b  weight 1  offered 200  takes 200

Sources
=======
project a gets 100
  100  from pool > a
project b gets 600
  400  from pool > b
  200  from second > b
project c gets 300
  300  from first > c
fund first collects 420
  120  from its budget
  300  from the overflow of a
fund second collects 200
   80  from its budget
  120  from the overflow of first
