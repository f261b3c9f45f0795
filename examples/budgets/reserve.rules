pool 1000
project a request 800 floor 100
project b request 800
fund emergencies budget 150
