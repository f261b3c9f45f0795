pool 4000
minimum 25% each
faculty science weight 3 {
  minimum 1200 each
  project a request 5000
  project b request 300
  project c request 5000 minimum 0
  project d request 2000 minimum 100%
}
faculty arts {
  project e request 4001
  project f request 900
}
