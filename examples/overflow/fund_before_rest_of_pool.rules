# A fund gets the room that overflow left under a cap, before the rest of the pool does.
pool 100
group lab cap 40 {
  project a request 5 overflow common
  project b request 99
  project c request 10 weight 0
}
fund common {
  to c weight 1
}
