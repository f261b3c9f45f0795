# A fund that goes to the pool is shared among everyone who still has room.
pool 900
faculty arts overflow common {
  project a request 100
}
project b request 350
project c request 900
fund common {
  to pool weight 1
}
