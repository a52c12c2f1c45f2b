Order A: buy ACME, partly filled
  identifiers: A, A2; at the exchange: X1, X2
  time                     quantity  price  filled  event                                 seen at
  2027-01-08 09:30:00.100       100  10.50       0  sent as A                             microwave:3
  2027-01-08 09:30:00.101       100  10.50       0  accepted                              microwave:4
  2027-01-08 09:30:00.200       100  10.50      30  fill E2: 30 at 10.50                  microwave:5
  2027-01-08 09:30:00.300       100  10.50      40  fill E3: 10 at 10.50                  microwave:6 fiber:1
  2027-01-08 09:30:00.400       100  10.50      40  amendment A2 sent: 80 at 10.60        fiber:2
  2027-01-08 09:30:00.401        80  10.60      40  amended as A2                         fiber:3
  2027-01-08 09:30:00.500        80  10.60      35  fill E2 corrected by E5: 25 at 10.40  fiber:4
  2027-01-08 09:30:00.600        80  10.60      55  fill E6: 20 at 10.60                  fiber:5
  2027-01-08 09:30:00.700        80  10.60      35  fill E6 canceled by E7                fiber:6
  final: 80 at 10.60, filled 35, open 45

Orders: 1
Disagree with the exchange: 0
Uncertain: 0
Gaps: 0
Unreadable lines: 0
Differ from the statement: 0
Statement rows with no order: 0
Uncertain, but fills confirmed: 0
