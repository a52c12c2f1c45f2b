Order A: buy ACME, partly filled [UNCERTAIN]
  identifiers: A; at the exchange: XA
  time                     quantity  price  filled  event                 seen at
  2027-01-08 09:30:00.010       100  10.00       0  sent as A             microwave:3
  2027-01-08 09:30:00.020       100  10.00       0  accepted              microwave:4
  2027-01-08 09:30:00.030       100  10.00      30  fill E1: 30 at 10.00  microwave:5
  final: 100 at 10.00, filled 30, open 70
  uncertain: it was open during a gap: message 4 from EXCH to FIRM, before fiber:2
  uncertain: nothing was heard of it after a session broke off at fiber:2

Orders: 1
Disagree with the exchange: 0
Uncertain: 1
  A: it was open during a gap: message 4 from EXCH to FIRM, before fiber:2 (and 1 more)
Gaps: 1
  message 4 from EXCH to FIRM, before fiber:2
Unreadable lines: 0
