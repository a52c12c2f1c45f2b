Order A: buy ACME, filled [STATEMENT DIFFERS]
  identifiers: A; at the exchange: X1
  time                     quantity  price  filled  event                                 seen at
  2027-01-08 09:30:00.100       100  10.50       0  sent as A                             microwave:3
  2027-01-08 09:30:00.101       100  10.50       0  accepted                              microwave:4
  2027-01-08 09:30:00.200       100  10.50      30  fill E2: 30 at 10.50                  microwave:5
  2027-01-08 09:30:00.300       100  10.50      40  fill E3: 10 at 10.50                  microwave:6
  2027-01-08 09:30:00.400       100  10.50      60  fill E4: 20 at 10.50                  microwave:7
  2027-01-08 09:30:00.500       100  10.50      40  fill E4 corrected by E5: 0 at 10.50   microwave:8
  2027-01-08 09:30:00.600       100  10.50     100  fill E6: 60 at 10.50                  microwave:9
  2027-01-08 09:30:00.700       100  10.50     100  fill E6 corrected by E7: 60 at 10.45  microwave:10
  final: 100 at 10.50, filled 100, open 0
  differs: fill E6 is 60 at 10.45, but statement:2 says 60 at 10.40
  differs: fill E4 is canceled, but statement:4 says 20 at 10.50
  differs: statement:5 repeats statement:2
  differs: fill E9 is missing, but statement:6 says 5 at 10.50
  differs: fill E3 is 10 at 10.50, but the statement doesn't have it

Orders: 1
Disagree with the exchange: 0
Uncertain: 0
Gaps: 0
Unreadable lines: 0
Differ from the statement: 1
  A: fill E6 is 60 at 10.45, but statement:2 says 60 at 10.40; fill E4 is canceled, but statement:4 says 20 at 10.50; statement:5 repeats statement:2; fill E9 is missing, but statement:6 says 5 at 10.50; fill E3 is 10 at 10.50, but the statement doesn't have it
Statement rows with no order: 0
Uncertain, but fills confirmed: 0
