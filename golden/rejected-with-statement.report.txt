Order A1: buy ACME, partly filled [UNCERTAIN] [FILLS CONFIRMED]
  identifiers: A1, A2; at the exchange: X1
  time                     quantity  price  filled  event                            seen at
  2027-01-08 09:30:00.100       100  10.50       0  sent as A1                       microwave:3
  2027-01-08 09:30:00.104       100  10.50       0  accepted                         microwave:4
  2027-01-08 09:30:00.150       100  10.50      30  fill E2: 30 at 10.50             microwave:5
  2027-01-08 09:30:00.200       100  10.50      30  amendment A2 sent: 500 at 12.00  microwave:6
  2027-01-08 09:30:00.204       100  10.50      30  amendment A2 rejected            microwave:7
  final: 100 at 10.50, filled 30, open 70
  uncertain: it was open during a gap: message 5 from EXCH to FIRM, before microwave:8

Orders: 1
Disagree with the exchange: 0
Uncertain: 0
Gaps: 1
  message 5 from EXCH to FIRM, before microwave:8
Unreadable lines: 0
Differ from the statement: 0
Statement rows with no order: 1
  statement:5: fill E9 of X7, 10 at 10.50
Uncertain, but fills confirmed: 1
