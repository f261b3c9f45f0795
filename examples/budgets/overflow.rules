pool 1000
project a request 100 overflow first
project b request 900
project c request 300 weight 0
fund first budget 120 overflow second {
  to c weight 1
}
fund second budget 80 {
  to b weight 1
}
