8=FIX.4.4|9=53|35=0|49=FIRM|56=EXCH|34=400|52=20270108-09:30:00.015|10=131|
8=FIX.4.4|9=53|35=0|49=EXCH|56=FIRM|34=410|52=20270108-09:30:00.016|10=133|
8=FIX.4.4|9=53|35=0|49=FIRM|56=EXCH|34=401|52=20270108-09:30:30.015|10=135|
8=FIX.4.4|9=53|35=0|49=EXCH|56=FIRM|34=411|52=20270108-09:30:30.016|10=137|
8=FIX.4.4|9=53|35=0|49=FIRM|56=EXCH|34=402|52=20270108-09:31:00.015|10=134|
8=FIX.4.4|9=53|35=0|49=EXCH|56=FIRM|34=412|52=20270108-09:31:00.016|10=136|
8=FIX.4.4|9=53|35=0|49=FIRM|56=EXCH|34=403|52=20270108-09:31:30.001|10=133|
8=FIX.4.4|9=53|35=0|49=EXCH|56=FIRM|34=413|52=20270108-09:31:30.002|10=135|
