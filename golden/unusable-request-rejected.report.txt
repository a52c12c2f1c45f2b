Order A1: buy ACME, open [UNCERTAIN]
  identifiers: A1, A2; at the exchange: X1
  time                     quantity  price  filled  event                                        seen at
  2027-01-08 09:30:01.000       100  10.00       0  sent as A1                                   microwave:1
  2027-01-08 09:30:02.000       100  10.00       0  accepted                                     microwave:2
  2027-01-08 09:30:03.000       100  10.00       0  unreadable message (not applied)             microwave:3
  2027-01-08 09:30:04.000       100  10.00       0  request A2 rejected "Incorrect data format"  microwave:4
  final: 100 at 10.00, filled 0, open 100
  uncertain: the request for A2 is missing
  uncertain: microwave:3 can't be used, as its OrderQty (38) isn't valid

Orders: 1
Disagree with the exchange: 0
Uncertain: 1
  A1: the request for A2 is missing (and 1 more)
Gaps: 0
Unreadable lines: 0
