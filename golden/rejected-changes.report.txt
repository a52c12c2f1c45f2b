Order A1: buy ACME, partly filled
  identifiers: A1, A2, A3; at the exchange: X1
  time                     quantity  price  filled  event                                   seen at
  2027-01-08 09:30:00.100       100  10.50       0  sent as A1                              microwave:3
  2027-01-08 09:30:00.104       100  10.50       0  accepted                                microwave:4
  2027-01-08 09:30:00.200       100  10.50       0  amendment A2 sent: 500 at 12.00         microwave:5
  2027-01-08 09:30:00.202       100  10.50      30  fill E2: 30 at 10.50                    microwave:7
  2027-01-08 09:30:00.204       100  10.50      30  amendment A2 rejected "Not authorized"  microwave:8
  2027-01-08 09:30:00.300       100  10.50      30  cancel A3 sent                          microwave:10
  2027-01-08 09:30:00.304       100  10.50      30  cancel A3 rejected                      microwave:11
  final: 100 at 10.50, filled 30, open 70

Order B1: sell APEX, open
  identifiers: B1; at the exchange: X2
  time                     quantity  price  filled  event       seen at
  2027-01-08 09:30:00.201       200   7.25       0  sent as B1  microwave:6
  2027-01-08 09:30:00.205       200   7.25       0  accepted    microwave:9
  final: 200 at 7.25, filled 0, open 200

Orders: 2
Disagree with the exchange: 0
Uncertain: 0
Gaps: 0
Unreadable lines: 0
