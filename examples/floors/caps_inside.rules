# Caps inside a group keep it from its floor.
pool 200
group lab floor 80 {
  project a request 90 cap 30
  project b request 90 floor 25 cap 20
}
project c request 500
