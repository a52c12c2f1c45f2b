Order A1: buy ACME, open [UNCERTAIN]
  identifiers: A1, A2; at the exchange: X1
  time                     quantity  price  filled  event                            seen at
  2027-01-08 09:30:00.100       100  10.50       0  sent as A1                       microwave:3
  2027-01-08 09:30:00.104       100  10.50       0  accepted                         microwave:4
  2027-01-08 09:30:00.200       100  10.50       0  amendment A2 sent: 500 at 12.00  microwave:6
  final: 100 at 10.50, filled 0, open 100
  uncertain: the request for A2 has no answer

Orders: 1
Disagree with the exchange: 0
Uncertain: 1
  A1: the request for A2 has no answer
Gaps: 0
Unreadable lines: 0
