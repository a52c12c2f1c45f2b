Order A1: buy ACME, rejected
  identifiers: A1; at the exchange: none
  time                     quantity  price  filled  event              seen at
  2027-01-08 09:30:00.100       100  10.00       0  sent as A1         microwave:3 microwave:5
  2027-01-08 09:30:00.104       100  10.00       0  rejected "Halted"  microwave:4
  2027-01-08 09:30:00.204       100  10.00       0  rejected "Halted"  microwave:6
  final: 100 at 10.00, filled 0, open 0

Order B1: sell BOLT, rejected
  identifiers: B1; at the exchange: none
  time                     quantity  price  filled  event              seen at
  2027-01-08 09:30:00.300       200   7.25       0  sent as B1         microwave:7 microwave:9
  2027-01-08 09:30:00.312       200   7.25       0  rejected "Halted"  microwave:10
  final: 200 at 7.25, filled 0, open 0

Order C1: buy CORE, rejected
  identifiers: C1; at the exchange: none
  time                     quantity  price  filled  event              seen at
  2027-01-08 09:30:00.500        50   3.00       0  sent as C1         microwave:11 fiber:1
  2027-01-08 09:30:00.504        50   3.00       0  rejected "Halted"  microwave:12
  final: 50 at 3.00, filled 0, open 0

Orders: 3
Disagree with the exchange: 0
Uncertain: 0
Gaps: 0
Unreadable lines: 0
