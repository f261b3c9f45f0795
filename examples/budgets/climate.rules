pool 10000
project a request 8000
project b request 8000
project c request 8000 weight 0
fund climate budget 2000 {
  to b weight 1
  to c weight 2
}
