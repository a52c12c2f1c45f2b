8=FIX.4.4|9=63|35=A|49=FIRM|56=EXCH|34=1|52=20270108-09:30:00.000|98=0|108=30|10=069|
8=FIX.4.4|9=63|35=A|49=EXCH|56=FIRM|34=1|52=20270108-09:30:00.001|98=0|108=30|10=070|
8=FIX.4.4|9=91|35=D|49=FIRM|56=EXCH|34=2|52=20270108-09:30:00.100|11=A1|55=ACME|54=1|38=100|40=2|44=10.00|10=125|
8=FIX.4.4|9=103|35=8|49=EXCH|56=FIRM|34=2|52=20270108-09:30:00.104|11=A1|37=NONE|17=K1|150=8|39=8|14=0|151=0|58=Halted|10=035|
8=FIX.4.4|9=96|35=D|49=FIRM|56=EXCH|34=3|52=20270108-09:30:00.200|97=Y|11=A1|55=ACME|54=1|38=100|40=2|44=10.00|10=139|
8=FIX.4.4|9=103|35=8|49=EXCH|56=FIRM|34=3|52=20270108-09:30:00.204|11=A1|37=NONE|17=K2|150=8|39=8|14=0|151=0|58=Halted|10=038|
8=FIX.4.4|9=90|35=D|49=FIRM|56=EXCH|34=4|52=20270108-09:30:00.300|11=B1|55=BOLT|54=2|38=200|40=2|44=7.25|10=123|
8=FIX.4.4|9=60|35=2|49=EXCH|56=FIRM|34=4|52=20270108-09:30:00.304|7=4|16=4|10=166|
8=FIX.4.4|9=121|35=D|49=FIRM|56=EXCH|34=4|52=20270108-09:30:00.308|43=Y|122=20270108-09:30:00.300|11=B1|55=BOLT|54=2|38=200|40=2|44=7.25|10=161|
8=FIX.4.4|9=103|35=8|49=EXCH|56=FIRM|34=5|52=20270108-09:30:00.312|11=B1|37=NONE|17=K3|150=8|39=8|14=0|151=0|58=Halted|10=042|
8=FIX.4.4|9=89|35=D|49=FIRM|56=EXCH|34=5|52=20270108-09:30:00.500|11=C1|55=CORE|54=1|38=50|40=2|44=3.00|10=070|
8=FIX.4.4|9=103|35=8|49=EXCH|56=FIRM|34=6|52=20270108-09:30:00.504|11=C1|37=NONE|17=K4|150=8|39=8|14=0|151=0|58=Halted|10=048|
