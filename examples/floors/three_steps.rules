pool 1000
faculty arts floor 100 {
  project a request 20
  group x weight 3 {
    project p request 90 weight 0
  }
  group y {
    project q request 90 weight 0
  }
  project z request 90 weight 0
}
project c request 1000
