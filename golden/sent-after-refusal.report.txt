Order A1: buy ACME, rejected [UNCERTAIN]
  identifiers: A1; at the exchange: none
  time                     quantity  price  filled  event                 seen at
  2027-01-08 09:30:01.000       100  10.00       0  sent as A1            microwave:1 microwave:3
  2027-01-08 09:30:02.000       100  10.00       0  rejected "Throttled"  microwave:2
  final: 100 at 10.00, filled 0, open 0
  uncertain: the request for A1 has no answer

Order B1: sell BOLT, rejected
  identifiers: B1; at the exchange: none
  time                     quantity  price  filled  event                 seen at
  2027-01-08 09:30:04.000        50   7.00       0  sent as B1            microwave:4 microwave:6
  2027-01-08 09:30:05.000        50   7.00       0  rejected "Throttled"  microwave:5
  final: 50 at 7.00, filled 0, open 0

Orders: 2
Disagree with the exchange: 0
Uncertain: 1
  A1: the request for A1 has no answer
Gaps: 0
Unreadable lines: 0
