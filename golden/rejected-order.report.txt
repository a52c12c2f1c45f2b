Order A1: buy ACME, rejected
  identifiers: A1; at the exchange: none
  time                     quantity  price  filled  event                            seen at
  2027-01-08 09:30:00.100       100  10.50       0  sent as A1                       microwave:3
  2027-01-08 09:30:00.104       100  10.50       0  rejected "Required tag missing"  microwave:4
  final: 100 at 10.50, filled 0, open 0

Orders: 1
Disagree with the exchange: 0
Uncertain: 0
Gaps: 0
Unreadable lines: 0
