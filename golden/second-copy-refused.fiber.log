8=FIX.4.4|9=63|35=A|49=FIRM|56=EXCH|34=1|52=20270108-09:30:02.000|98=0|108=30|10=071|
8=FIX.4.4|9=63|35=A|49=EXCH|56=FIRM|34=1|52=20270108-09:30:02.001|98=0|108=30|10=072|
8=FIX.4.4|9=96|35=D|49=FIRM|56=EXCH|34=2|52=20270108-09:30:02.100|97=Y|11=A1|55=ACME|54=1|38=100|40=2|44=10.00|10=139|
8=FIX.4.4|9=89|35=j|49=EXCH|56=FIRM|34=2|52=20270108-09:30:02.107|45=2|372=D|380=0|58=Duplicate ClOrdID|10=047|
