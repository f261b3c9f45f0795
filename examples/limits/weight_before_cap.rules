# a's weight of 0 is named, though a gets 10 at any weight while the cap stands.
pool 1000
faculty f floor 100 {
  project z request 200 weight 0
  group g cap 10 {
    project a request 200 weight 0
  }
}
