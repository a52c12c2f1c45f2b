8=FIX.4.4|9=51|35=A|49=FIRM|56=EXCH|34=1|52=20270108-09:30:00.000|10=041|
8=FIX.4.4|9=51|35=A|49=EXCH|56=FIRM|34=1|52=20270108-09:30:00.001|10=042|
8=FIX.4.4|9=87|35=D|49=FIRM|56=EXCH|34=2|52=20270108-09:30:00.100|11=A|55=ACME|54=1|38=100|40=2|44=10|10=195|
8=FIX.4.4|9=99|35=8|49=EXCH|56=FIRM|34=2|52=20270108-09:30:00.110|11=A|37=XA|17=KA|150=0|39=0|38=100|14=0|151=100|10=212|
8=FIX.4.4|9=87|35=D|49=FIRM|56=EXCH|34=3|52=20270108-09:30:00.200|11=B|55=ACME|54=1|38=100|40=2|44=10|10=198|
8=FIX.4.4|9=99|35=8|49=EXCH|56=FIRM|34=3|52=20270108-09:30:00.210|11=B|37=XB|17=KB|150=0|39=0|38=100|14=0|151=100|10=217|
8=FIX.4.4|9=87|35=D|49=FIRM|56=EXCH|34=4|52=20270108-09:30:00.300|11=C|55=ACME|54=1|38=100|40=2|44=10|10=201|
8=FIX.4.4|9=99|35=8|49=EXCH|56=FIRM|34=4|52=20270108-09:30:00.310|11=C|37=XC|17=KC|150=0|39=0|38=100|14=0|151=100|10=222|
8=FIX.4.4|9=112|35=8|49=EXCH|56=FIRM|34=5|52=20270108-09:30:00.400|11=C|37=XC|17=E1|150=F|39=2|32=100|31=10|38=100|14=100|151=0|10=056|
