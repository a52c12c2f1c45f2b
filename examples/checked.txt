Order A1: buy ACME, filled
  identifiers: A1, A2, A3; at the exchange: X1
  time                     quantity  price  filled  event                               seen at
  2027-01-08 09:30:00.000       100  10.50       0  sent as A1                          microwave:3
  2027-01-08 09:30:00.004       100  10.50       0  accepted                            microwave:4
  2027-01-08 09:30:02.000       100  10.50       0  amendment A2 sent: 500 at 12.00     microwave:5
  2027-01-08 09:30:02.004       100  10.50       0  amendment A2 rejected "price band"  microwave:6
  2027-01-08 09:30:05.000       100  10.50      30  fill E2: 30 at 10.50                microwave:7 fiber:3
  2027-01-08 09:30:08.000       100  10.50      30  amendment A3 sent: 80 at 10.55      fiber:4
  2027-01-08 09:30:08.007        80  10.55      30  amended as A3                       fiber:5
  2027-01-08 09:30:09.000        80  10.55       0  fill E2 canceled by E4              fiber:6
  2027-01-08 09:30:11.000        80  10.55      80  fill E5: 80 at 10.55                fiber:7
  final: 80 at 10.55, filled 80, open 0

Order B1: sell APEX, partly filled [UNCERTAIN] [DISAGREES] [STATEMENT DIFFERS]
  identifiers: B1; at the exchange: X2
  time                     quantity  price  filled  event                 seen at
  2027-01-08 09:31:00.000       200   7.25       0  sent as B1            fiber:8
  2027-01-08 09:31:00.007       200   7.25       0  accepted              fiber:9
  2027-01-08 09:31:03.000       200   7.25     150  fill E8: 150 at 7.25  fiber:10
  final: 200 at 7.25, filled 150, open 50
  uncertain: at fiber:10 the exchange's filled quantity has an unexplained change of 50
  uncertain: it was open during a gap: message 7 from EXCH to FIRM, before fiber:10
  disagrees: filled is 150, but the exchange says 200
  disagrees: open is 50, but the exchange says 0
  differs: fill E7 is missing, but statement:3 says 50 at 7.25

Orders: 2
Disagree with the exchange: 1
  B1: filled is 150, but the exchange says 200; open is 50, but the exchange says 0
Uncertain: 1
  B1: at fiber:10 the exchange's filled quantity has an unexplained change of 50 (and 1 more)
Gaps: 1
  message 7 from EXCH to FIRM, before fiber:10
Unreadable lines: 0
Differ from the statement: 1
  B1: fill E7 is missing, but statement:3 says 50 at 7.25
Statement rows with no order: 1
  statement:5: fill E9 of X7, 10 at 10.50
Uncertain, but fills confirmed: 0
