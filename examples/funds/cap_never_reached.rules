# A cap that's never reached doesn't change a fund's shares.
pool 6
project donor request 0 overflow f
group lab weight 0 cap 5 {
  project p0 request 9
  project p1 request 9
  project p2 request 9
  project p3 request 9
  project p4 request 9
  project p5 request 9
  project p6 request 9
  project p7 request 9
  project p8 request 9
  project p9 request 9
}
project out request 99 weight 0
fund f {
  to p0
  to p1
  to p2
  to p3
  to p4
  to p5
  to p6
  to p7
  to p8
  to p9
  to out weight 10
}
