Order A1: buy ACME, rejected
  identifiers: A1, A2; at the exchange: X1
  time                     quantity  price  filled  event                            seen at
  2027-01-08 09:30:00.100       100  10.00       0  sent as A1                       microwave:3
  2027-01-08 09:30:00.104       100  10.00       0  accepted                         microwave:4
  2027-01-08 09:30:00.200       100  10.00       0  amendment A2 sent: 200 at 11.00  microwave:5
  2027-01-08 09:30:00.204       200  11.00       0  amended as A2                    microwave:6
  2027-01-08 09:30:00.300       200  11.00       0  rejected "Credit limit"          microwave:7
  final: 200 at 11.00, filled 0, open 0

Orders: 1
Disagree with the exchange: 0
Uncertain: 0
Gaps: 0
Unreadable lines: 0
