Order A1: buy ACME, open [UNCERTAIN]
  identifiers: A1, A2; at the exchange: X1
  time                     quantity  price  filled  event                            seen at
  2027-01-08 09:30:01.000       100  10.00       0  sent as A1                       microwave:1
  2027-01-08 09:30:02.000       100  10.00       0  accepted                         microwave:2
  2027-01-08 09:30:03.000       100  10.00       0  amendment A2 sent: 100 at 11.00  microwave:3 microwave:5
  2027-01-08 09:30:04.000       100  11.00       0  amended as A2                    microwave:4
  2027-01-08 09:30:06.000       100  11.00       0  second copy of A2 rejected       microwave:6
  final: 100 at 11.00, filled 0, open 100
  uncertain: microwave:6 may reject the order, or only its second copy

Orders: 1
Disagree with the exchange: 0
Uncertain: 1
  A1: microwave:6 may reject the order, or only its second copy
Gaps: 0
Unreadable lines: 0
