# Budgets get what the floors leave, in the order that the funds are declared.
pool 1000
project a request 900 floor 800
project b request 900
fund climate budget 300 {
  to b weight 1
}
fund emergencies budget 150
