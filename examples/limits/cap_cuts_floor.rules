# A cap that cuts a floor is blamed, and not a weight of 0.
pool 1000
group g cap 60 {
  project a request 100 floor 100 weight 0
}
