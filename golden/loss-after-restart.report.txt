Order A: buy ACME, filled
  identifiers: A; at the exchange: XA
  time                     quantity  price  filled  event                  seen at
  2027-01-08 09:30:00.010       100  10.00       0  sent as A              microwave:3
  2027-01-08 09:30:00.020       100  10.00       0  accepted               microwave:4
  2027-01-08 09:30:00.030       100  10.00     100  fill E1: 100 at 10.00  microwave:5
  final: 100 at 10.00, filled 100, open 0

Order B: buy ACME, open [UNCERTAIN]
  identifiers: B; at the exchange: XB
  time                     quantity  price  filled  event      seen at
  2027-01-08 09:31:00.010       100  10.00       0  sent as B  microwave:10
  2027-01-08 09:31:00.020       100  10.00       0  accepted   microwave:11
  final: 100 at 10.00, filled 0, open 100
  uncertain: it was open during a gap: message 3 from EXCH to FIRM, before fiber:2

Orders: 2
Disagree with the exchange: 0
Uncertain: 1
  B: it was open during a gap: message 3 from EXCH to FIRM, before fiber:2
Gaps: 1
  message 3 from EXCH to FIRM, before fiber:2
Unreadable lines: 0
