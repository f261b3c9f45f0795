# The pool shares its rest once more before it overflows.
pool 100 overflow reserve
group lab cap 40 {
  project a request 5 overflow reserve
  project b request 99
}
fund reserve
