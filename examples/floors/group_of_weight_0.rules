pool 1000
faculty arts floor 100 {
  group lab weight 0 {
    project a request 500 weight 9
    project b request 500 weight 1
  }
}
project c request 1000
