8=FIX.4.4|9=63|35=A|49=FIRM|56=EXCH|34=1|52=20270108-09:30:00.000|98=0|108=30|10=069|
8=FIX.4.4|9=63|35=A|49=EXCH|56=FIRM|34=1|52=20270108-09:30:00.001|98=0|108=30|10=070|
8=FIX.4.4|9=91|35=D|49=FIRM|56=EXCH|34=2|52=20270108-09:30:00.100|11=A1|55=ACME|54=1|38=100|40=2|44=10.00|10=125|
8=FIX.4.4|9=100|35=8|49=EXCH|56=FIRM|34=2|52=20270108-09:30:00.104|11=A1|37=X1|17=K1|150=0|39=0|38=100|14=0|151=100|10=007|
8=FIX.4.4|9=60|35=2|49=EXCH|56=FIRM|34=3|52=20270108-09:30:00.200|7=2|16=0|10=154|
8=FIX.4.4|9=93|35=4|49=FIRM|56=EXCH|34=2|52=20270108-09:30:00.204|43=Y|122=20270108-09:30:00.204|123=Y|36=3|10=038|
8=FIX.4.4|9=78|35=3|49=EXCH|56=FIRM|34=4|52=20270108-09:30:00.208|45=2|372=4|58=Bad gap fill|10=233|
