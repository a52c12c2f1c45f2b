8=FIX.4.4|9=54|35=0|49=FIRM|56=EXCH|34=9000|52=20270108-09:30:00.000|10=179|
8=FIX.4.4|9=54|35=0|49=EXCH|56=FIRM|34=9500|52=20270108-09:30:00.001|10=185|
8=FIX.4.4|9=90|35=D|49=FIRM|56=EXCH|34=9001|52=20270108-09:30:00.100|11=A|55=ACME|54=1|38=100|40=2|44=10|10=085|
8=FIX.4.4|9=102|35=8|49=EXCH|56=FIRM|34=9501|52=20270108-09:30:00.110|11=A|37=XA|17=KA|150=0|39=0|38=100|14=0|151=100|10=146|
8=FIX.4.4|9=54|35=5|49=FIRM|56=EXCH|34=9002|52=20270108-09:30:20.000|10=188|
8=FIX.4.4|9=54|35=5|49=EXCH|56=FIRM|34=9502|52=20270108-09:30:20.001|10=194|
8=FIX.4.4|9=57|35=A|49=FIRM|56=EXCH|34=1|52=20270108-09:30:25.000|141=Y|10=099|
8=FIX.4.4|9=57|35=A|49=EXCH|56=FIRM|34=1|52=20270108-09:30:25.001|141=Y|10=100|
8=FIX.4.4|9=51|35=0|49=FIRM|56=EXCH|34=2|52=20270108-09:30:30.000|10=028|
8=FIX.4.4|9=51|35=0|49=EXCH|56=FIRM|34=2|52=20270108-09:30:30.001|10=029|
