Order A1: buy ACME, canceled
  identifiers: A1; at the exchange: X1
  time                     quantity  price  filled  event       seen at
  2027-01-08 09:30:01.000       100  10.00       0  sent as A1  microwave:1
  2027-01-08 09:30:02.000       100  10.00       0  accepted    microwave:2
  2027-01-08 09:30:06.000       100  10.00       0  M1 pending  microwave:6
  2027-01-08 09:30:07.000       100  10.00       0  canceled    microwave:7
  final: 100 at 10.00, filled 0, open 0

Order B1: sell BOLT, open
  identifiers: B1; at the exchange: X2
  time                     quantity  price  filled  event                seen at
  2027-01-08 09:30:03.000        50   7.00       0  sent as B1           microwave:3
  2027-01-08 09:30:04.000        50   7.00       0  accepted             microwave:4
  2027-01-08 09:30:08.000        50   7.00       0  request M1 rejected  microwave:8
  final: 50 at 7.00, filled 0, open 50

Orders: 2
Disagree with the exchange: 0
Uncertain: 0
Gaps: 0
Unreadable lines: 0
