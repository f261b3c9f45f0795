Awards
======
recipient            request  floor    cap  award  held back by
faculty science       11,000      -  6,000  5,292
  group physics        7,000      -      -  3,333
    project lattice    5,000      -  1,800  1,800  the cap of 1,800 on lattice
    project optics     2,000    500      -  1,533  its share of pool
  project genome       4,000      -      -  1,959  its share of pool and common
faculty arts           1,500  1,000      -  1,500
  project corpus       1,200      -      -  1,200  nothing
  project archive        300    500      -    300  nothing
project climate        6,000      -      -  3,208  its share of pool and common

10,000 awarded + 0 unspent = 10,000 in the pool

Rounds
======
pool sets aside 1,500 for guarantees
    science    500
    arts     1,000

science sets aside 500 for guarantees
    physics  500

physics sets aside 500 for guarantees
    optics  500

arts sets aside 300 for guarantees
    archive  300

arts shares 700 by weight, toward the floor of arts
  round 1: 700 over a total weight of 1
    corpus  weight 1  offered 700  takes 700

pool shares 8,500 by weight
  round 1: 8,500 over a total weight of 4
    science  weight 2  offered 4,250  takes 4,250
    arts     weight 1  offered 2,125  takes 2,125
    climate  weight 1  offered 2,125  takes 2,125

science shares 4,250 by weight
  round 1: 4,250 over a total weight of 3
    physics  weight 2  offered 2,833 1/3  takes 2,833, rounded down
    genome   weight 1  offered 1,416 2/3  takes 1,417, rounded up

physics shares 2,833 by weight
  round 1: 2,833 over a total weight of 4
    lattice  weight 3  offered 2,124 3/4  takes 1,800 and reaches its cap, freeing 324 3/4
    optics   weight 1  offered 708 1/4    has room for more
  round 2: 1,033 over a total weight of 1
    optics  weight 1  offered 1,033  takes 1,033

arts shares 2,125 by weight
  round 1: 2,125 over a total weight of 1
    corpus  weight 1  offered 2,125  takes 500 and reaches its request, freeing 1,625
  1,625 left over

arts overflows 1,625 into common

common shares 1,625 by weight
  round 1: 1,625 over a total weight of 3
    genome   weight 1  offered 541 2/3    takes 542, rounded up
    climate  weight 2  offered 1,083 1/3  takes 1,083, rounded down

Sources
=======
project lattice gets 1,800
  1,800  from pool > science > physics > lattice
project optics gets 1,533
    500  from its own floor
  1,033  from pool > science > physics > optics
project genome gets 1,959
  1,417  from pool > science > genome
    542  from common > genome
project corpus gets 1,200
  700  from the floor of arts > corpus
  500  from pool > arts > corpus
project archive gets 300
  300  from its own floor
project climate gets 3,208
  2,125  from pool > climate
  1,083  from common > climate
fund common collects 1,625
  1,625  from the overflow of arts
