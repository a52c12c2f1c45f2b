Order A: buy ACME, filled
  identifiers: A; at the exchange: XA
  time                     quantity  price  filled  event                 seen at
  2027-01-08 09:30:00.010       100  10.00       0  sent as A             microwave:3
  2027-01-08 09:30:00.020       100  10.00       0  accepted              microwave:4
  2027-01-08 09:30:01.100       100  10.00      30  fill E1: 30 at 10.00  fiber:3
  2027-01-08 09:30:02.100       100  10.00     100  fill E2: 70 at 10.00  microwave:7
  final: 100 at 10.00, filled 100, open 0

Order B: buy ACME, filled
  identifiers: B; at the exchange: XB
  time                     quantity  price  filled  event                  seen at
  2027-01-08 09:31:00.010       100  10.00       0  sent as B              microwave:10
  2027-01-08 09:31:00.020       100  10.00       0  accepted               microwave:11
  2027-01-08 09:31:00.030       100  10.00     100  fill E3: 100 at 10.00  microwave:12
  final: 100 at 10.00, filled 100, open 0

Orders: 2
Disagree with the exchange: 0
Uncertain: 0
Gaps: 0
Unreadable lines: 0
