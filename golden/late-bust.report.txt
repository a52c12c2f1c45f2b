Order A: buy ACME, partly filled
  identifiers: A; at the exchange: XA
  time                     quantity  price  filled  event                   seen at
  2027-01-08 09:30:00.100       100  10.00       0  sent as A               microwave:3
  2027-01-08 09:30:00.110       100  10.00       0  accepted                microwave:4
  2027-01-08 09:30:00.200       100  10.00      30  fill E1: 30 at 10.00    microwave:5
  2027-01-08 09:30:00.300       100  10.00      50  fill E2: 20 at 10.00    microwave:6
  2027-01-08 09:30:00.200       100  10.00      20  fill E1 canceled by E3  fiber:3
  final: 100 at 10.00, filled 20, open 80

Orders: 1
Disagree with the exchange: 0
Uncertain: 0
Gaps: 0
Unreadable lines: 0
