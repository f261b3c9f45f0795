pool 100
project a request 60 minimum 45
project b request 60 minimum 45
project c request 60 minimum 45
