8=FIX.4.4|9=51|35=A|49=FIRM|56=EXCH|34=1|52=20270108-09:30:00.000|10=041|
8=FIX.4.4|9=51|35=A|49=EXCH|56=FIRM|34=1|52=20270108-09:30:00.001|10=042|
8=FIX.4.4|9=87|35=D|49=FIRM|56=EXCH|34=2|52=20270108-09:30:00.100|11=A|55=ACME|54=1|38=100|40=2|44=10|10=195|
8=FIX.4.4|9=99|35=8|49=EXCH|56=FIRM|34=2|52=20270108-09:30:00.110|11=A|37=XA|17=KA|150=0|39=0|38=100|14=0|151=100|10=212|
8=FIX.4.4|9=87|35=D|49=FIRM|56=EXCH|34=3|52=20270108-09:30:00.200|11=B|55=ACME|54=1|38=100|40=2|44=10|10=198|
8=FIX.4.4|9=99|35=8|49=EXCH|56=FIRM|34=3|52=20270108-09:30:00.210|11=B|37=XB|17=KB|150=0|39=0|38=100|14=0|151=100|10=217|
8=FIX.4.4|9=131|35=8|49=EXCH|56=FIRM|34=4|52=20270108-09:30:00.300|11=B|37=XB|17=S1|150=D|39=0|44=9.9|38=100|14=0|151=100|60=20270108-09:30:00.300|10=020|
