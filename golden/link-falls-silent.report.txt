Order A: buy ACME, open [UNCERTAIN]
  identifiers: A; at the exchange: XA
  time                     quantity  price  filled  event      seen at
  2027-01-08 09:30:00.100       100  10.00       0  sent as A  microwave:3
  2027-01-08 09:30:00.110       100  10.00       0  accepted   microwave:4
  final: 100 at 10.00, filled 0, open 100
  uncertain: nothing was heard of it after a session broke off at microwave:6

Orders: 1
Disagree with the exchange: 0
Uncertain: 1
  A: nothing was heard of it after a session broke off at microwave:6
Gaps: 0
Unreadable lines: 0
