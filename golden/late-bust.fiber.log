8=FIX.4.4|9=51|35=A|49=FIRM|56=EXCH|34=1|52=20270108-09:30:05.000|10=046|
8=FIX.4.4|9=51|35=A|49=EXCH|56=FIRM|34=1|52=20270108-09:30:05.001|10=047|
8=FIX.4.4|9=130|35=8|49=EXCH|56=FIRM|34=2|52=20270108-09:30:06.000|11=A|37=XA|17=E3|150=H|39=1|19=E1|38=100|14=20|151=80|60=20270108-09:30:00.200|10=235|
