8=FIX.4.4|9=83|35=D|49=FIRM|56=EXCH|34=1|52=20270108-09:30:01.000|11=A1|55=ACME|54=1|38=100|44=10|10=027|
8=FIX.4.4|9=93|35=8|49=EXCH|56=FIRM|34=1|52=20270108-09:30:02.000|11=A1|37=X1|17=K1|150=0|39=0|14=0|151=100|10=164|
8=FIX.4.4|9=105|35=8|49=EXCH|56=FIRM|34=2|52=20270108-09:30:03.000|11=A1|37=X1|17=E1|150=F|39=1|32=80|31=10|14=30|151=70|10=243|
