pool 100
project a request 80
project b request 80
fund emergencies budget 0
