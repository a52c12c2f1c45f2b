Order A: buy ACME, open [UNCERTAIN]
  identifiers: A; at the exchange: XA
  time                     quantity  price  filled  event      seen at
  2027-01-08 09:30:00.100       100  10.00       0  sent as A  microwave:3 fiber:3
  2027-01-08 09:30:00.110       100  10.00       0  accepted   microwave:4
  final: 100 at 10.00, filled 0, open 100
  uncertain: fiber:3 repeats microwave:3 but says something else

Order B: buy ACME, open [UNCERTAIN]
  identifiers: B; at the exchange: XB
  time                     quantity  price  filled  event                     seen at
  2027-01-08 09:30:00.200       100  10.00       0  sent as B                 microwave:5
  2027-01-08 09:30:00.210       100  10.00       0  accepted                  microwave:6
  2027-01-08 09:30:00.300       100   9.90       0  restated by the exchange  microwave:7 fiber:4
  final: 100 at 9.90, filled 0, open 100
  uncertain: fiber:4 repeats microwave:7 but says something else

Orders: 2
Disagree with the exchange: 0
Uncertain: 2
  A: fiber:3 repeats microwave:3 but says something else
  B: fiber:4 repeats microwave:7 but says something else
Gaps: 0
Unreadable lines: 0
