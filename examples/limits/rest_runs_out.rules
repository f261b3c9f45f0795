# A project is held back by its share if a sender's rest runs out below the cap.
pool 100
faculty science cap 40 overflow common {
  project a request 5 overflow common
  project b request 99
}
project c request 500
fund common {
  to c
}
