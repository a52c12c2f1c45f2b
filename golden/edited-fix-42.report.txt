Order A1: sell short ACME, expired
  identifiers: A1; at the exchange: X1
  time                     quantity   price  filled  event                                  seen at
  2027-01-08 09:30:01.000       100  market       0  sent as A1                             microwave:2
  2027-01-08 09:30:02.000       100  market       0  accepted                               microwave:3
  2027-01-08 09:30:03.000       100  market      60  fill E1: 60 at 10.50                   microwave:5
  2027-01-08 09:30:04.000       100  market      40  fill E1 corrected by E2: 40 at 10.125  microwave:6
  2027-01-08 09:30:05.000       100  market      40  expired                                microwave:7
  final: 100 at market, filled 40, open 0

Orders: 1
Disagree with the exchange: 0
Uncertain: 0
Gaps: 0
Unreadable lines: 0
