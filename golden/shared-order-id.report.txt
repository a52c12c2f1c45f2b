Order A: buy ACME, partly filled [UNCERTAIN] [DISAGREES] [FILLS CONFIRMED]
  identifiers: A; at the exchange: X1
  time                     quantity  price  filled  event                 seen at
  2027-01-08 09:30:00.100       100  10.50       0  sent as A             microwave:3
  2027-01-08 09:30:00.101       100  10.50       0  accepted              microwave:4
  2027-01-08 09:30:00.500       100  10.50      30  fill E5: 30 at 10.50  microwave:9
  final: 100 at 10.50, filled 30, open 70
  uncertain: it was open during a gap: message 5 from EXCH to FIRM, before microwave:9
  disagrees: quantity is 100, but the exchange says 90
  disagrees: open is 70, but the exchange says 60

Order B: sell APEX, open [UNCERTAIN]
  identifiers: B; at the exchange: X2
  time                     quantity  price  filled  event      seen at
  2027-01-08 09:30:00.200       200   7.25       0  sent as B  microwave:5
  2027-01-08 09:30:00.201       200   7.25       0  accepted   microwave:6
  final: 200 at 7.25, filled 0, open 200
  uncertain: it was open during a gap: message 5 from EXCH to FIRM, before microwave:9
  unconfirmed: statement:3 may be its fill

Order C: buy BOLT, open [UNCERTAIN]
  identifiers: C; at the exchange: X2
  time                     quantity  price  filled  event      seen at
  2027-01-08 09:30:00.300        50   3.00       0  sent as C  microwave:7
  2027-01-08 09:30:00.301        50   3.00       0  accepted   microwave:8
  final: 50 at 3.00, filled 0, open 50
  uncertain: it was open during a gap: message 5 from EXCH to FIRM, before microwave:9
  unconfirmed: statement:3 may be its fill

Orders: 3
Disagree with the exchange: 1
  A: quantity is 100, but the exchange says 90; open is 70, but the exchange says 60
Uncertain: 2
  B: it was open during a gap: message 5 from EXCH to FIRM, before microwave:9
  C: it was open during a gap: message 5 from EXCH to FIRM, before microwave:9
Gaps: 1
  message 5 from EXCH to FIRM, before microwave:9
Unreadable lines: 0
Differ from the statement: 0
Statement rows with no order: 1
  statement:3: fill E4 of X2, 50 at 3.00
Uncertain, but fills confirmed: 1
