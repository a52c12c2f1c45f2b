8=FIX.4.4|9=63|35=A|49=FIRM|56=EXCH|34=1|52=20270108-09:30:00.000|98=0|108=30|10=069|
8=FIX.4.4|9=63|35=A|49=EXCH|56=FIRM|34=1|52=20270108-09:30:00.001|98=0|108=30|10=070|
8=FIX.4.4|9=91|35=D|49=FIRM|56=EXCH|34=2|52=20270108-09:30:00.100|11=A1|55=ACME|54=1|38=100|40=2|44=10.50|10=130|
8=FIX.4.4|9=100|35=8|49=EXCH|56=FIRM|34=2|52=20270108-09:30:00.104|11=A1|37=X1|17=E1|150=0|39=0|38=100|14=0|151=100|10=001|
8=FIX.4.4|9=81|35=3|49=FIRM|56=EXCH|34=3|52=20270108-09:30:00.105|45=2|373=2|58=Tag not defined|10=051|
8=FIX.4.4|9=94|35=G|49=FIRM|56=EXCH|34=4|52=20270108-09:30:00.200|11=A2|41=A1|55=ACME|54=1|38=500|40=2|44=12|10=020|
8=FIX.4.4|9=70|35=j|49=EXCH|56=FIRM|34=3|52=20270108-09:30:00.204|372=G|379=A2|380=0|10=217|
8=FIX.4.4|9=59|35=3|49=EXCH|56=FIRM|34=4|52=20270108-09:30:00.205|45=four|10=144|
8=FIX.4.4|9=62|35=3|49=EXCH|56=FIRM|34=5|52=20270108-09:30:00.206|45=1|373=2|10=014|
8=FIX.4.4|9=51|35=0|49=EXCH|56=FIRM|34=6|52=20270108-09:30:00.300|10=032|
