# Recipients under a cap that a fund fills settle their odd credits among themselves.
pool 30
group lab cap 11 {
  project a request 99
  project b request 99
}
project c request 99
fund f budget 30 {
  to a weight 1
  to b weight 1
  to c weight 1
}
