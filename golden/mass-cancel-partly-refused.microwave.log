8=FIX.4.4|9=83|35=D|49=FIRM|56=EXCH|34=1|52=20270108-09:30:01.000|11=A1|55=ACME|54=1|38=100|44=10|10=027|
8=FIX.4.4|9=93|35=8|49=EXCH|56=FIRM|34=1|52=20270108-09:30:02.000|11=A1|37=X1|17=K1|150=0|39=0|14=0|151=100|10=164|
8=FIX.4.4|9=81|35=D|49=FIRM|56=EXCH|34=2|52=20270108-09:30:03.000|11=B1|55=BOLT|54=2|38=50|44=7|10=227|
8=FIX.4.4|9=92|35=8|49=EXCH|56=FIRM|34=2|52=20270108-09:30:04.000|11=B1|37=X2|17=K2|150=0|39=0|14=0|151=50|10=125|
8=FIX.4.4|9=63|35=r|49=EXCH|56=FIRM|34=3|52=20270108-09:30:05.000|11=M1|531=7|10=144|
8=FIX.4.4|9=93|35=8|49=EXCH|56=FIRM|34=4|52=20270108-09:30:06.000|11=M1|41=A1|17=K3|150=6|39=6|14=0|151=100|10=169|
8=FIX.4.4|9=91|35=8|49=EXCH|56=FIRM|34=5|52=20270108-09:30:07.000|11=M1|41=A1|17=K4|150=4|39=4|14=0|151=0|10=069|
8=FIX.4.4|9=74|35=9|49=EXCH|56=FIRM|34=6|52=20270108-09:30:08.000|11=M1|37=X2|39=0|434=1|10=103|
