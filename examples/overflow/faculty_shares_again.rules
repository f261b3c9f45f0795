# A faculty shares its rest once more before it overflows.
pool 200
faculty science cap 40 overflow common {
  project a request 5 overflow common
  project b request 99
}
project c request 500
fund common {
  to c
}
