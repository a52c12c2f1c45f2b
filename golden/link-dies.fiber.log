8=FIX.4.4|9=51|35=A|49=FIRM|56=EXCH|34=1|52=20270108-09:30:05.000|10=046|
8=FIX.4.4|9=51|35=A|49=EXCH|56=FIRM|34=1|52=20270108-09:30:05.001|10=047|
8=FIX.4.4|9=98|35=8|49=EXCH|56=FIRM|34=2|52=20270108-09:30:05.100|11=B|37=XB|17=0|150=I|39=0|38=100|14=0|151=100|10=150|
8=FIX.4.4|9=87|35=D|49=FIRM|56=EXCH|34=2|52=20270108-09:30:05.200|11=D|55=ACME|54=1|38=100|40=2|44=10|10=204|
8=FIX.4.4|9=99|35=8|49=EXCH|56=FIRM|34=3|52=20270108-09:30:05.210|11=D|37=XD|17=KD|150=0|39=0|38=100|14=0|151=100|10=228|
