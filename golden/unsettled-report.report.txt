Order A1: buy ACME, filled [UNCERTAIN]
  identifiers: A1, A2; at the exchange: X1
  time                     quantity  price  filled  event                            seen at
  2027-01-08 09:30:01.000       100  10.00       0  sent as A1                       microwave:1
  2027-01-08 09:30:02.000       100  10.00       0  accepted                         microwave:2
  2027-01-08 09:30:03.000       100  10.00       0  amendment A2 sent: 100 at 11.00  microwave:3
  2027-01-08 09:30:04.000       100  11.00       0  amended as A2                    microwave:4
  2027-01-08 09:30:07.000       100  11.00     100  fill E1: 100 at 11.00            microwave:7
  final: 100 at 11.00, filled 100, open 0
  uncertain: it shares A2 with another order, and a report may be about either

Order A2: sell BOLT, rejected [UNCERTAIN]
  identifiers: A2; at the exchange: none
  time                     quantity  price  filled  event       seen at
  2027-01-08 09:30:05.000       100   7.00       0  sent as A2  microwave:5
  2027-01-08 09:30:06.000       100   7.00       0  rejected    microwave:6
  final: 100 at 7.00, filled 0, open 0
  uncertain: it shares A2 with another order, and a report may be about either

Orders: 2
Disagree with the exchange: 0
Uncertain: 2
  A1: it shares A2 with another order, and a report may be about either
  A2: it shares A2 with another order, and a report may be about either
Gaps: 0
Unreadable lines: 0
