pool 200
faculty arts overflow common {
  project a request 30
  project b request 500 minimum 300
}
project c request 150 minimum 140
fund common {
  to b weight 1
  to c weight 1
}
