8=FIX.4.4|9=51|35=A|49=FIRM|56=EXCH|34=1|52=20270108-09:30:00.000|10=041|
8=FIX.4.4|9=51|35=A|49=EXCH|56=FIRM|34=1|52=20270108-09:30:00.001|10=042|
8=FIX.4.4|9=87|35=D|49=FIRM|56=EXCH|34=2|52=20270108-09:30:00.010|11=A|55=ACME|54=1|38=100|40=2|44=10|10=195|
8=FIX.4.4|9=99|35=8|49=EXCH|56=FIRM|34=2|52=20270108-09:30:00.020|11=A|37=XA|17=KA|150=0|39=0|38=100|14=0|151=100|10=212|
