Order A1: buy ACME, canceled
  identifiers: A1; at the exchange: X1
  time                     quantity  price  filled  event       seen at
  2027-01-08 09:30:00.100       100  10.00       0  sent as A1  microwave:3
  2027-01-08 09:30:00.104       100  10.00       0  accepted    microwave:4
  2027-01-08 09:30:00.404       100  10.00       0  canceled    microwave:10
  final: 100 at 10.00, filled 0, open 0

Order B1: sell BOLT, canceled
  identifiers: B1; at the exchange: X2
  time                     quantity  price  filled  event       seen at
  2027-01-08 09:30:00.200       200   7.25       0  sent as B1  microwave:5
  2027-01-08 09:30:00.204       200   7.25       0  accepted    microwave:6
  2027-01-08 09:30:00.404       200   7.25       0  canceled    microwave:11
  final: 200 at 7.25, filled 0, open 0

Order C1: buy CORE, canceled
  identifiers: C1; at the exchange: X3
  time                     quantity  price  filled  event       seen at
  2027-01-08 09:30:00.300        50   3.00       0  sent as C1  microwave:7
  2027-01-08 09:30:00.304        50   3.00       0  accepted    microwave:8
  2027-01-08 09:30:00.404        50   3.00       0  canceled    microwave:12
  final: 50 at 3.00, filled 0, open 0

Orders: 3
Disagree with the exchange: 0
Uncertain: 0
Gaps: 0
Unreadable lines: 0
