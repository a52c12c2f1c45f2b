Order B1: sell APEX, rejected
  identifiers: B1; at the exchange: none
  time                     quantity  price  filled  event                        seen at
  2027-01-08 09:30:00.100       200   7.25       0  sent as B1                   fiber:3
  2027-01-08 09:30:00.108       200   7.25       0  rejected "Unknown security"  fiber:4
  final: 200 at 7.25, filled 0, open 0

Order A1: buy ACME, open
  identifiers: A1; at the exchange: X1
  time                     quantity  price  filled  event       seen at
  2027-01-08 09:30:00.102       100  10.50       0  sent as A1  microwave:3
  2027-01-08 09:30:00.106       100  10.50       0  accepted    microwave:4
  final: 100 at 10.50, filled 0, open 100

Orders: 2
Disagree with the exchange: 0
Uncertain: 0
Gaps: 0
Unreadable lines: 0
