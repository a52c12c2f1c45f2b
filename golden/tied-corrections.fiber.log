8=FIX.4.4|9=51|35=A|49=FIRM|56=EXCH|34=1|52=20270108-09:30:00.010|10=042|
8=FIX.4.4|9=51|35=A|49=EXCH|56=FIRM|34=1|52=20270108-09:30:00.011|10=043|
8=FIX.4.4|9=144|35=8|49=EXCH|56=FIRM|34=2|52=20270108-09:30:00.400|11=A|37=XA|17=E4|150=G|39=2|19=E1|32=100|31=9.7|38=100|14=100|151=0|60=20270108-09:30:00.400|10=092|
