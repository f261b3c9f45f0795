pool 120
group lab weight 2 {
  project a request 80 minimum 70 weight 3
  project b request 40 minimum 30
}
project c request 80 minimum 60 weight 2
project d request 100
project e request 50 minimum 20 weight 0
