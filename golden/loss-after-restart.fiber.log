8=FIX.4.4|9=51|35=A|49=FIRM|56=EXCH|34=3|52=20270108-09:31:01.000|10=045|
8=FIX.4.4|9=51|35=A|49=EXCH|56=FIRM|34=4|52=20270108-09:31:01.001|10=047|
