8=FIX.4.4|9=51|35=A|49=FIRM|56=EXCH|34=3|52=20270108-09:30:01.000|10=044|
8=FIX.4.4|9=51|35=A|49=EXCH|56=FIRM|34=5|52=20270108-09:30:01.001|10=047|
8=FIX.4.4|9=57|35=A|49=FIRM|56=EXCH|34=1|52=20270108-09:31:00.000|141=Y|10=093|
8=FIX.4.4|9=57|35=A|49=EXCH|56=FIRM|34=1|52=20270108-09:31:00.001|141=Y|10=094|
