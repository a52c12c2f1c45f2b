8=FIX.4.4|9=63|35=A|49=FIRM|56=EXCH|34=1|52=20270108-09:30:02.000|98=0|108=30|10=071|
8=FIX.4.4|9=63|35=A|49=EXCH|56=FIRM|34=1|52=20270108-09:30:02.001|98=0|108=30|10=072|
8=FIX.4.4|9=102|35=G|49=FIRM|56=EXCH|34=2|52=20270108-09:30:02.100|97=Y|11=A2|41=A1|55=ACME|54=1|38=200|40=2|44=11.00|10=202|
8=FIX.4.4|9=121|35=8|49=EXCH|56=FIRM|34=2|52=20270108-09:30:02.107|11=A2|41=A1|37=X1|17=K3|150=8|39=0|103=6|38=200|44=11.00|14=0|151=200|10=207|
