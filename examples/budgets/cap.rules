pool 1000
faculty science cap 450 {
  project a request 900
}
project b request 900
fund climate budget 300 {
  to a weight 1
}
