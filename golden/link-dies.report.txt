Order A: buy ACME, open [UNCERTAIN]
  identifiers: A; at the exchange: XA
  time                     quantity  price  filled  event      seen at
  2027-01-08 09:30:00.100       100  10.00       0  sent as A  microwave:3
  2027-01-08 09:30:00.110       100  10.00       0  accepted   microwave:4
  final: 100 at 10.00, filled 0, open 100
  uncertain: nothing was heard of it after a session broke off at microwave:9

Order B: buy ACME, open
  identifiers: B; at the exchange: XB
  time                     quantity  price  filled  event          seen at
  2027-01-08 09:30:00.200       100  10.00       0  sent as B      microwave:5
  2027-01-08 09:30:00.210       100  10.00       0  accepted       microwave:6
  2027-01-08 09:30:05.100       100  10.00       0  status report  fiber:3
  final: 100 at 10.00, filled 0, open 100

Order C: buy ACME, filled
  identifiers: C; at the exchange: XC
  time                     quantity  price  filled  event                  seen at
  2027-01-08 09:30:00.300       100  10.00       0  sent as C              microwave:7
  2027-01-08 09:30:00.310       100  10.00       0  accepted               microwave:8
  2027-01-08 09:30:00.400       100  10.00     100  fill E1: 100 at 10.00  microwave:9
  final: 100 at 10.00, filled 100, open 0

Order D: buy ACME, open
  identifiers: D; at the exchange: XD
  time                     quantity  price  filled  event      seen at
  2027-01-08 09:30:05.200       100  10.00       0  sent as D  fiber:4
  2027-01-08 09:30:05.210       100  10.00       0  accepted   fiber:5
  final: 100 at 10.00, filled 0, open 100

Orders: 4
Disagree with the exchange: 0
Uncertain: 1
  A: nothing was heard of it after a session broke off at microwave:9
Gaps: 0
Unreadable lines: 0
