8=FIX.4.4|9=51|35=A|49=FIRM|56=EXCH|34=3|52=20270108-09:30:01.000|10=044|
8=FIX.4.4|9=51|35=A|49=EXCH|56=FIRM|34=3|52=20270108-09:30:01.001|10=045|
8=FIX.4.4|9=111|35=8|49=EXCH|56=FIRM|34=4|52=20270108-09:30:01.100|11=A|37=XA|17=E1|150=F|39=1|32=30|31=10|38=100|14=30|151=70|10=010|
