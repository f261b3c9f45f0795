# Spring term
pool 10,000
floor 500 for newcomer

faculty science weight 2 cap 6,000 {
  group physics weight 2 {
    project lattice request 5,000 weight 3 cap 1,800
    project optics request 2,000 tag newcomer
  }
  project genome request 4,000
}

faculty arts floor 1,000 overflow common {
  project corpus request 1,200
  project archive request 300 tag newcomer
}

project climate request 6,000

fund common {
  to genome
  to climate weight 2
}
