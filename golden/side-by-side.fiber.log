8=FIX.4.4|9=53|35=0|49=FIRM|56=EXCH|34=400|52=20270108-09:30:00.015|10=131|
8=FIX.4.4|9=53|35=0|49=EXCH|56=FIRM|34=410|52=20270108-09:30:00.016|10=133|
8=FIX.4.4|9=113|35=8|49=EXCH|56=FIRM|34=411|52=20270108-09:30:01.100|11=A|37=XA|17=E1|150=F|39=1|32=30|31=10|38=100|14=30|151=70|10=110|
8=FIX.4.4|9=53|35=0|49=FIRM|56=EXCH|34=401|52=20270108-09:30:30.015|10=135|
8=FIX.4.4|9=53|35=0|49=EXCH|56=FIRM|34=412|52=20270108-09:30:30.016|10=138|
