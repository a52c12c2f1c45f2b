Order A1: buy ACME, open
  identifiers: A1; at the exchange: X1
  time                     quantity  price  filled  event       seen at
  2027-01-08 09:30:00.100       100  10.00       0  sent as A1  microwave:3
  2027-01-08 09:30:00.104       100  10.00       0  accepted    microwave:4
  final: 100 at 10.00, filled 0, open 100

Order B1: sell BOLT, rejected
  identifiers: B1; at the exchange: none
  time                     quantity  price  filled  event               seen at
  2027-01-08 09:30:00.300       200   7.25       0  sent as B1          fiber:1
  2027-01-08 09:30:00.408       200   7.25       0  rejected "Bad tag"  fiber:4
  final: 200 at 7.25, filled 0, open 0

Order C1: buy CORE, open
  identifiers: C1; at the exchange: X3
  time                     quantity  price  filled  event       seen at
  2027-01-08 09:30:00.400        50   3.00       0  sent as C1  fiber:2
  2027-01-08 09:30:00.404        50   3.00       0  accepted    fiber:3
  final: 50 at 3.00, filled 0, open 50

Orders: 3
Disagree with the exchange: 0
Uncertain: 0
Gaps: 0
Unreadable lines: 0
