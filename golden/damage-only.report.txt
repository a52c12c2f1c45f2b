Order A: buy ACME, filled
  identifiers: A; at the exchange: XA
  time                     quantity  price  filled  event                  seen at
  2027-01-08 09:30:00.100       100  10.00       0  sent as A              microwave:3
  2027-01-08 09:30:00.110       100  10.00       0  accepted               microwave:4
  2027-01-08 09:30:00.200       100  10.00     100  fill E1: 100 at 10.00  microwave:8
  final: 100 at 10.00, filled 100, open 0

Orders: 1
Disagree with the exchange: 0
Uncertain: 0
Gaps: 0
Unreadable lines: 1
  microwave:5: it doesn't end with its CheckSum (10)
