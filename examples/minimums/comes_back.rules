pool 100
project a request 80 minimum 60
project b request 200 minimum 150 weight 9
