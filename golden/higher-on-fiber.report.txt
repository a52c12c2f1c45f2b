Order A: buy ACME, open [UNCERTAIN]
  identifiers: A; at the exchange: XA
  time                     quantity  price  filled  event      seen at
  2027-01-08 09:30:00.010       100  10.00       0  sent as A  microwave:3
  2027-01-08 09:30:00.020       100  10.00       0  accepted   microwave:4
  final: 100 at 10.00, filled 0, open 100
  uncertain: it was open during a gap: messages 3 to 499 from EXCH to FIRM, before fiber:2

Orders: 1
Disagree with the exchange: 0
Uncertain: 1
  A: it was open during a gap: messages 3 to 499 from EXCH to FIRM, before fiber:2
Gaps: 1
  messages 3 to 499 from EXCH to FIRM, before fiber:2
Unreadable lines: 0
