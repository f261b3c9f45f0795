pool 100
project a request 100 minimum 50%
project b request 100
