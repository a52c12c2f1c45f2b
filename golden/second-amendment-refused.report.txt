Order A1: buy ACME, open [UNCERTAIN]
  identifiers: A1, A2; at the exchange: X1
  time                     quantity  price  filled  event                            seen at
  2027-01-08 09:30:00.100       100  10.00       0  sent as A1                       microwave:3
  2027-01-08 09:30:00.104       100  10.00       0  accepted                         microwave:4
  2027-01-08 09:30:00.200       100  10.00       0  amendment A2 sent: 200 at 11.00  microwave:5 fiber:3
  2027-01-08 09:30:02.107       100  10.00       0  second copy of A2 rejected       fiber:4
  final: 100 at 10.00, filled 0, open 100
  uncertain: the request for A2 has no answer

Orders: 1
Disagree with the exchange: 0
Uncertain: 1
  A1: the request for A2 has no answer
Gaps: 0
Unreadable lines: 0
