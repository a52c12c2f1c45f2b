8=FIX.4.4|9=83|35=D|49=FIRM|56=EXCH|34=1|52=20270108-09:30:01.000|11=A1|55=ACME|54=1|38=100|44=10|10=027|
8=FIX.4.4|9=93|35=8|49=EXCH|56=FIRM|34=1|52=20270108-09:30:02.000|11=A1|37=X1|17=K1|150=0|39=0|14=0|151=100|10=164|
8=FIX.4.4|9=76|35=G|49=FIRM|56=EXCH|34=2|52=20270108-09:30:03.000|11=A2|41=A1|38=100|44=11|10=164|
8=FIX.4.4|9=99|35=8|49=EXCH|56=FIRM|34=2|52=20270108-09:30:04.000|11=A2|41=A1|37=X1|17=K2|150=5|39=0|14=0|151=100|10=201|
8=FIX.4.4|9=82|35=D|49=FIRM|56=EXCH|34=3|52=20270108-09:30:05.000|11=A2|55=BOLT|54=2|38=100|44=7|10=019|
8=FIX.4.4|9=88|35=8|49=EXCH|56=FIRM|34=3|52=20270108-09:30:06.000|11=A2|37=NONE|17=K3|150=8|39=8|103=6|10=055|
8=FIX.4.4|9=100|35=8|49=EXCH|56=FIRM|34=4|52=20270108-09:30:07.000|11=A2|17=E1|150=F|39=2|32=100|31=11|14=100|151=0|10=235|
