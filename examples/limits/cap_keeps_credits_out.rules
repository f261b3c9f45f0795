# A cap that overflow used up is blamed if it kept credits out.
pool 1200
faculty science cap 500 {
  project a request 50 overflow spare
  project b request 1000
}
project c request 1000
fund spare
