8=FIX.4.4|9=63|35=A|49=FIRM|56=EXCH|34=1|52=20270108-09:30:00.000|98=0|108=30|10=069|
8=FIX.4.4|9=63|35=A|49=EXCH|56=FIRM|34=1|52=20270108-09:30:00.001|98=0|108=30|10=070|
8=FIX.4.4|9=91|35=D|49=FIRM|56=EXCH|34=2|52=20270108-09:30:00.100|11=A1|55=ACME|54=1|38=100|40=2|44=10.00|10=125|
8=FIX.4.4|9=100|35=8|49=EXCH|56=FIRM|34=2|52=20270108-09:30:00.104|11=A1|37=X1|17=K1|150=0|39=0|38=100|14=0|151=100|10=007|
8=FIX.4.4|9=97|35=G|49=FIRM|56=EXCH|34=3|52=20270108-09:30:00.200|11=A2|41=A1|55=ACME|54=1|38=200|40=2|44=11.00|10=160|
8=FIX.4.4|9=115|35=8|49=EXCH|56=FIRM|34=3|52=20270108-09:30:00.204|11=A2|41=A1|37=X1|17=K2|150=5|39=0|38=200|44=11.00|14=0|151=200|10=195|
8=FIX.4.4|9=113|35=8|49=EXCH|56=FIRM|34=4|52=20270108-09:30:00.300|11=A2|37=X1|17=K3|150=8|39=8|103=0|14=0|151=0|58=Credit limit|10=202|
