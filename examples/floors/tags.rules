# A floor of 0, or one in another block, lets a project keep its tag.
pool 100
floor 0 for gpu
faculty arts {
  floor 30 for newcomer
  project a request 90 tag newcomer
}
project b request 90 tag newcomer tag gpu
