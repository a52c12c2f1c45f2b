8=FIX.4.4|9=83|35=D|49=FIRM|56=EXCH|34=1|52=20270108-09:30:01.000|11=A1|55=ACME|54=1|38=100|44=10|10=027|
8=FIX.4.4|9=93|35=8|49=EXCH|56=FIRM|34=1|52=20270108-09:30:02.000|11=A1|37=X1|17=K1|150=0|39=0|14=0|151=100|10=164|
8=FIX.4.4|9=78|35=G|49=FIRM|56=EXCH|34=2|52=20270108-09:30:03.000|11=A2|41=A1|38=200.5|44=11|10=010|
8=FIX.4.4|9=81|35=3|49=EXCH|56=FIRM|34=2|52=20270108-09:30:04.000|45=2|58=Incorrect data format|10=179|
