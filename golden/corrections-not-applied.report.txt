Order A1: buy ACME, open [UNCERTAIN] [DISAGREES]
  identifiers: A1; at the exchange: X1
  time                     quantity  price  filled  event                                               seen at
  2027-01-08 09:30:01.000       100  10.00       0  sent as A1                                          microwave:1
  2027-01-08 09:30:02.000       100  10.00       0  accepted                                            microwave:2
  2027-01-08 09:30:03.000       100  10.00      30  fill E1: 30 at 10.00                                microwave:3
  2027-01-08 09:30:04.000       100  10.00       0  fill E1 canceled by E2                              microwave:4
  2027-01-08 09:30:05.000       100  10.00       0  fill E1 corrected by E3: 20 at 10.00 (not applied)  microwave:5
  2027-01-08 09:30:06.000       100  10.00       0  fill E9 corrected by E4: 25 at 10.00 (not applied)  microwave:6
  final: 100 at 10.00, filled 0, open 100
  uncertain: microwave:5 corrects fill E1, which had been canceled
  uncertain: microwave:6 changes fill E9, which is missing
  uncertain: at microwave:6 the exchange's filled quantity has an unexplained change of 25
  disagrees: filled is 0, but the exchange says 25
  disagrees: open is 100, but the exchange says 75

Orders: 1
Disagree with the exchange: 1
  A1: filled is 0, but the exchange says 25; open is 100, but the exchange says 75
Uncertain: 1
  A1: microwave:5 corrects fill E1, which had been canceled (and 2 more)
Gaps: 0
Unreadable lines: 0
