8=FIX.4.4|9=51|35=A|49=FIRM|56=EXCH|34=3|52=20270108-09:30:05.000|10=048|
8=FIX.4.4|9=51|35=A|49=EXCH|56=FIRM|34=6|52=20270108-09:30:05.001|10=052|
8=FIX.4.4|9=142|35=8|49=EXCH|56=FIRM|34=7|52=20270108-09:30:06.000|11=A|37=XA|17=E4|150=G|39=1|19=E1|32=20|31=10|38=100|14=40|151=60|60=20270108-09:30:00.200|10=251|
