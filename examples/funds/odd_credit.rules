# An odd credit that would break a cap passes to the next in order.
pool 2
project donor request 0 overflow f
group lab weight 0 cap 1 {
  project a request 9
  project b request 9
}
project c request 9 weight 0
project d request 9 weight 0
project e request 9 weight 0
fund f {
  to a
  to b
  to c
  to d
  to e
}
