8=FIX.4.4|9=83|35=D|49=FIRM|56=EXCH|34=1|52=20270108-09:30:01.000|11=A1|55=ACME|54=1|38=100|44=10|10=027|
8=FIX.4.4|9=69|35=j|49=EXCH|56=FIRM|34=1|52=20270108-09:30:02.000|45=1|58=Throttled|10=154|
8=FIX.4.4|9=88|35=D|49=FIRM|56=EXCH|34=2|52=20270108-09:30:03.000|97=Y|11=A1|55=ACME|54=1|38=100|44=10|10=042|
8=FIX.4.4|9=81|35=D|49=FIRM|56=EXCH|34=3|52=20270108-09:30:04.000|11=B1|55=BOLT|54=2|38=50|44=7|10=229|
8=FIX.4.4|9=69|35=j|49=EXCH|56=FIRM|34=2|52=20270108-09:30:05.000|45=3|58=Throttled|10=160|
8=FIX.4.4|9=112|35=D|49=FIRM|56=EXCH|34=3|52=20270108-09:30:06.000|43=Y|122=20270108-09:30:04.000|11=B1|55=BOLT|54=2|38=50|44=7|10=006|
