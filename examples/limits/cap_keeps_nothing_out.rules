# A cap that overflow used up isn't blamed if it was offered no more than that.
pool 1000
faculty science cap 500 overflow spare {
  project a request 50 overflow spare
  project b request 1000
}
project c request 1000
fund spare
