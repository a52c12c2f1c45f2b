8=FIX.4.4|9=51|35=A|49=FIRM|56=EXCH|34=3|52=20270108-09:30:05.000|10=048|
8=FIX.4.4|9=53|35=A|49=EXCH|56=FIRM|34=500|52=20270108-09:30:05.001|10=149|
