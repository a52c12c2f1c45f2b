8=FIX.4.4|9=51|35=A|49=FIRM|56=EXCH|34=1|52=20270108-09:30:00.010|10=042|
8=FIX.4.4|9=51|35=A|49=EXCH|56=FIRM|34=1|52=20270108-09:30:00.011|10=043|
8=FIX.4.4|9=87|35=D|49=FIRM|56=EXCH|34=2|52=20270108-09:30:00.101|11=A|55=ACME|54=2|38=100|40=2|44=10|10=197|
8=FIX.4.4|9=131|35=8|49=EXCH|56=FIRM|34=2|52=20270108-09:30:00.301|11=B|37=XB|17=S1|150=D|39=0|44=9.8|38=100|14=0|151=100|60=20270108-09:30:00.300|10=018|
