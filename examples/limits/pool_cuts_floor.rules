# A pool that cuts a floor is blamed, except for a project that the floor didn't pay.
pool 100
project a request 100 floor 100 weight 0
group g floor 100 weight 0 {
  project b request 100
  project c request 100 weight 0
}
