8=FIX.4.4|9=63|35=A|49=FIRM|56=EXCH|34=1|52=20270108-09:30:00.000|98=0|108=30|10=069|
8=FIX.4.4|9=63|35=A|49=EXCH|56=FIRM|34=1|52=20270108-09:30:00.001|98=0|108=30|10=070|
8=FIX.4.4|9=91|35=D|49=FIRM|56=EXCH|34=2|52=20270108-09:30:00.100|11=A1|55=ACME|54=1|38=100|40=2|44=10.50|10=130|
8=FIX.4.4|9=100|35=8|49=EXCH|56=FIRM|34=2|52=20270108-09:30:00.104|11=A1|37=X1|17=E1|150=0|39=0|38=100|14=0|151=100|10=001|
8=FIX.4.4|9=115|35=8|49=EXCH|56=FIRM|34=3|52=20270108-09:30:00.150|11=A1|37=X1|17=E2|150=F|39=1|32=30|31=10.50|38=100|14=30|151=70|10=198|
8=FIX.4.4|9=94|35=G|49=FIRM|56=EXCH|34=3|52=20270108-09:30:00.200|11=A2|41=A1|55=ACME|54=1|38=500|40=2|44=12|10=019|
8=FIX.4.4|9=62|35=3|49=EXCH|56=FIRM|34=4|52=20270108-09:30:00.204|45=3|373=5|10=016|
8=FIX.4.4|9=51|35=0|49=EXCH|56=FIRM|34=6|52=20270108-09:30:00.900|10=038|
