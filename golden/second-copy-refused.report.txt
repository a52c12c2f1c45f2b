Order A1: buy ACME, open [UNCERTAIN]
  identifiers: A1; at the exchange: none
  time                     quantity  price  filled  event                                           seen at
  2027-01-08 09:30:00.100       100  10.00       0  sent as A1                                      microwave:3 fiber:3
  2027-01-08 09:30:02.107       100  10.00       0  second copy of A1 rejected "Duplicate ClOrdID"  fiber:4
  final: 100 at 10.00, filled 0, open 100
  uncertain: the request for A1 has no answer

Orders: 1
Disagree with the exchange: 0
Uncertain: 1
  A1: the request for A1 has no answer
Gaps: 0
Unreadable lines: 0
