Awards
======
recipient      request  floor  cap  award  held back by
project donor        0      -    -      0  nothing
group lab           90      -    5      3
  project p0         9      -    -      1  its share of f
  project p1         9      -    -      1  its share of f
  project p2         9      -    -      1  its share of f
  project p3         9      -    -      0  its share of f
  project p4         9      -    -      0  its share of f
  project p5         9      -    -      0  its share of f
  project p6         9      -    -      0  its share of f
  project p7         9      -    -      0  its share of f
  project p8         9      -    -      0  its share of f
  project p9         9      -    -      0  its share of f
project out         99      -    -      3  its share of f

6 awarded + 0 unspent = 6 in the pool

Rounds
======
pool shares 6 by weight
  round 1: 6 over a total weight of 1
    donor  weight 1  offered 6  takes 6

donor overflows 6 into f

f shares 6 by weight
  round 1: 6 over a total weight of 20
    p0   weight 1   offered 6/20  takes 1, rounded up
    p1   weight 1   offered 6/20  takes 1, rounded up
    p2   weight 1   offered 6/20  takes 1, rounded up
    p3   weight 1   offered 6/20  takes 0, rounded down
    p4   weight 1   offered 6/20  takes 0, rounded down
    p5   weight 1   offered 6/20  takes 0, rounded down
    p6   weight 1   offered 6/20  takes 0, rounded down
    p7   weight 1   offered 6/20  takes 0, rounded down
    p8   weight 1   offered 6/20  takes 0, rounded down
    p9   weight 1   offered 6/20  takes 0, rounded down
    out  weight 10  offered 3     takes 3

Sources
=======
project donor gets 0
project p0 gets 1
  1  from f > p0
project p1 gets 1
  1  from f > p1
project p2 gets 1
  1  from f > p2
project p3 gets 0
project p4 gets 0
project p5 gets 0
project p6 gets 0
project p7 gets 0
project p8 gets 0
project p9 gets 0
project out gets 3
  3  from f > out
fund f collects 6
  6  from the overflow of donor
