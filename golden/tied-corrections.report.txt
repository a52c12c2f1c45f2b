Order A: buy ACME, filled [UNCERTAIN]
  identifiers: A; at the exchange: XA
  time                     quantity  price  filled  event                                 seen at
  2027-01-08 09:30:00.100       100  10.00       0  sent as A                             microwave:3
  2027-01-08 09:30:00.110       100  10.00       0  accepted                              microwave:4
  2027-01-08 09:30:00.200       100  10.00     100  fill E1: 100 at 10.00                 microwave:5
  2027-01-08 09:30:00.300       100  10.00     100  fill E1 corrected by E2: 100 at 9.90  microwave:6
  2027-01-08 09:30:00.400       100  10.00     100  fill E2 corrected by E3: 100 at 9.80  microwave:7
  2027-01-08 09:30:00.400       100  10.00     100  fill E1 corrected by E4: 100 at 9.70  fiber:3
  final: 100 at 10.00, filled 100, open 0
  uncertain: fiber:3 may have come before microwave:7

Orders: 1
Disagree with the exchange: 0
Uncertain: 1
  A: fiber:3 may have come before microwave:7
Gaps: 0
Unreadable lines: 0
