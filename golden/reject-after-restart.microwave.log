8=FIX.4.4|9=63|35=A|49=FIRM|56=EXCH|34=1|52=20270108-09:30:00.000|98=0|108=30|10=069|
8=FIX.4.4|9=63|35=A|49=EXCH|56=FIRM|34=1|52=20270108-09:30:00.001|98=0|108=30|10=070|
8=FIX.4.4|9=91|35=D|49=FIRM|56=EXCH|34=2|52=20270108-09:30:00.100|11=A1|55=ACME|54=1|38=100|40=2|44=10.00|10=125|
8=FIX.4.4|9=100|35=8|49=EXCH|56=FIRM|34=2|52=20270108-09:30:00.104|11=A1|37=X1|17=K1|150=0|39=0|38=100|14=0|151=100|10=007|
8=FIX.4.4|9=90|35=D|49=FIRM|56=EXCH|34=3|52=20270108-09:30:00.200|11=B1|55=BOLT|54=2|38=200|40=2|44=7.25|10=121|
8=FIX.4.4|9=100|35=8|49=EXCH|56=FIRM|34=3|52=20270108-09:30:00.204|11=B1|37=X2|17=K2|150=0|39=0|38=200|14=0|151=200|10=014|
8=FIX.4.4|9=51|35=5|49=FIRM|56=EXCH|34=4|52=20270108-09:30:00.300|10=035|
8=FIX.4.4|9=51|35=5|49=EXCH|56=FIRM|34=4|52=20270108-09:30:00.301|10=036|
8=FIX.4.4|9=69|35=A|49=FIRM|56=EXCH|34=1|52=20270108-09:30:02.000|98=0|108=30|141=Y|10=122|
8=FIX.4.4|9=69|35=A|49=EXCH|56=FIRM|34=1|52=20270108-09:30:02.001|98=0|108=30|141=Y|10=123|
8=FIX.4.4|9=70|35=H|49=FIRM|56=EXCH|34=2|52=20270108-09:30:02.100|11=A1|55=ACME|54=1|10=221|
8=FIX.4.4|9=83|35=j|49=EXCH|56=FIRM|34=2|52=20270108-09:30:02.104|45=2|372=H|380=3|58=Unsupported|10=186|
8=FIX.4.4|9=67|35=3|49=EXCH|56=FIRM|34=3|52=20270108-09:30:02.204|45=3|58=Bad tag|10=020|
