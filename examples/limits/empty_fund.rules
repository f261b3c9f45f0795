# A full cap isn't blamed for a project whose only source is an empty fund.
pool 100
group g cap 50 {
  project a request 100
  project b request 100 weight 0
}
project c request 100
fund f {
  to b
}
