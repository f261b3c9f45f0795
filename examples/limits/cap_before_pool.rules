# g's cap is named, though b gets 0 under any cap while a's floor takes the whole pool.
pool 50
group g cap 50 {
  project a request 200 floor 50
  project b request 200
}
