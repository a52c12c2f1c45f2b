8=FIX.4.4|9=63|35=A|49=FIRM|56=EXCH|34=1|52=20270108-09:29:00.000|98=0|108=30|10=077|
8=FIX.4.4|9=63|35=A|49=EXCH|56=FIRM|34=1|52=20270108-09:29:00.004|98=0|108=30|10=081|
8=FIX.4.4|9=91|35=D|49=FIRM|56=EXCH|34=2|52=20270108-09:30:00.000|11=A1|55=ACME|54=1|38=100|40=2|44=10.50|10=129|
8=FIX.4.4|9=100|35=8|49=EXCH|56=FIRM|34=2|52=20270108-09:30:00.004|11=A1|37=X1|17=E1|150=0|39=0|38=100|14=0|151=100|10=000|
8=FIX.4.4|9=94|35=G|49=FIRM|56=EXCH|34=3|52=20270108-09:30:02.000|11=A2|41=A1|55=ACME|54=1|38=500|40=2|44=12|10=019|
8=FIX.4.4|9=94|35=9|49=EXCH|56=FIRM|34=3|52=20270108-09:30:02.004|11=A2|41=A1|37=X1|39=0|434=2|58=price band|10=225|
8=FIX.4.4|9=140|35=8|49=EXCH|56=FIRM|34=4|52=20270108-09:30:05.000|11=A1|37=X1|17=E2|150=F|39=1|32=30|31=10.50|38=100|14=30|151=70|60=20270108-09:30:05.000|10=140|
