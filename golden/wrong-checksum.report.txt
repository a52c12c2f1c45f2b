Order A1: buy ACME, open [UNCERTAIN]
  identifiers: A1; at the exchange: X1
  time                     quantity  price  filled  event       seen at
  2027-01-08 09:30:01.000       100  10.00       0  sent as A1  microwave:1
  2027-01-08 09:30:02.000       100  10.00       0  accepted    microwave:2
  final: 100 at 10.00, filled 0, open 100
  uncertain: it was open during a gap: the unreadable line at microwave:3

Orders: 1
Disagree with the exchange: 0
Uncertain: 1
  A1: it was open during a gap: the unreadable line at microwave:3
Gaps: 1
  the unreadable line at microwave:3
Unreadable lines: 1
  microwave:3: its CheckSum (10) is wrong
