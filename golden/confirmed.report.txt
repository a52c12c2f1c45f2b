Order A: buy ACME, partly filled [UNCERTAIN] [FILLS CONFIRMED]
  identifiers: A; at the exchange: X1
  time                     quantity  price  filled  event                 seen at
  2027-01-08 09:30:00.100       100  10.50       0  sent as A             microwave:3
  2027-01-08 09:30:00.101       100  10.50       0  accepted              microwave:4
  2027-01-08 09:30:00.200       100  10.50      30  fill E2: 30 at 10.50  microwave:5
  final: 100 at 10.50, filled 30, open 70
  uncertain: nothing was heard of it after a session broke off at microwave:7

Order B: sell APEX, open [UNCERTAIN] [FILLS CONFIRMED]
  identifiers: B; at the exchange: X2
  time                     quantity  price  filled  event      seen at
  2027-01-08 09:30:00.300       200   7.25       0  sent as B  microwave:6
  2027-01-08 09:30:00.301       200   7.25       0  accepted   microwave:7
  final: 200 at 7.25, filled 0, open 200
  uncertain: nothing was heard of it after a session broke off at microwave:7

Orders: 2
Disagree with the exchange: 0
Uncertain: 0
Gaps: 0
Unreadable lines: 0
Differ from the statement: 0
Statement rows with no order: 0
Uncertain, but fills confirmed: 2
