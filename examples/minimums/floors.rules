pool 260
floor 20 for newcomer
minimum 60 each
project a request 100 tag newcomer
group lab weight 0 floor 100 {
  project b request 70
  project c request 70
  project d request 70
}
project e request 500 weight 6
