pool 100
project a request 80
project b request 80 minimum 55
fund climate budget 20 {
  to b weight 1
}
