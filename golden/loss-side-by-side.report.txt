Order A: buy ACME, partly filled [UNCERTAIN]
  identifiers: A; at the exchange: XA
  time                     quantity  price  filled  event                 seen at
  2027-01-08 09:30:00.010       100  10.00       0  sent as A             microwave:3
  2027-01-08 09:30:00.020       100  10.00       0  accepted              microwave:4
  2027-01-08 09:30:01.100       100  10.00      30  fill E1: 30 at 10.00  fiber:3
  final: 100 at 10.00, filled 30, open 70
  uncertain: it was open during a gap: message 9502 from EXCH to FIRM, before microwave:6

Orders: 1
Disagree with the exchange: 0
Uncertain: 1
  A: it was open during a gap: message 9502 from EXCH to FIRM, before microwave:6
Gaps: 1
  message 9502 from EXCH to FIRM, before microwave:6
Unreadable lines: 0
