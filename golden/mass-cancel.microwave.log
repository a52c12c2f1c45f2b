8=FIX.4.4|9=63|35=A|49=FIRM|56=EXCH|34=1|52=20270108-09:30:00.000|98=0|108=30|10=069|
8=FIX.4.4|9=63|35=A|49=EXCH|56=FIRM|34=1|52=20270108-09:30:00.001|98=0|108=30|10=070|
8=FIX.4.4|9=91|35=D|49=FIRM|56=EXCH|34=2|52=20270108-09:30:00.100|11=A1|55=ACME|54=1|38=100|40=2|44=10.00|10=125|
8=FIX.4.4|9=100|35=8|49=EXCH|56=FIRM|34=2|52=20270108-09:30:00.104|11=A1|37=X1|17=K1|150=0|39=0|38=100|14=0|151=100|10=007|
8=FIX.4.4|9=90|35=D|49=FIRM|56=EXCH|34=3|52=20270108-09:30:00.200|11=B1|55=BOLT|54=2|38=200|40=2|44=7.25|10=121|
8=FIX.4.4|9=100|35=8|49=EXCH|56=FIRM|34=3|52=20270108-09:30:00.204|11=B1|37=X2|17=K2|150=0|39=0|38=200|14=0|151=200|10=014|
8=FIX.4.4|9=89|35=D|49=FIRM|56=EXCH|34=4|52=20270108-09:30:00.300|11=C1|55=CORE|54=1|38=50|40=2|44=3.00|10=067|
8=FIX.4.4|9=98|35=8|49=EXCH|56=FIRM|34=4|52=20270108-09:30:00.304|11=C1|37=X3|17=K3|150=0|39=0|38=50|14=0|151=50|10=153|
8=FIX.4.4|9=63|35=q|49=FIRM|56=EXCH|34=5|52=20270108-09:30:00.400|11=M1|530=7|10=143|
8=FIX.4.4|9=98|35=8|49=EXCH|56=FIRM|34=5|52=20270108-09:30:00.404|11=M1|37=X1|17=K4|150=4|39=4|38=100|14=0|151=0|10=163|
8=FIX.4.4|9=98|35=8|49=EXCH|56=FIRM|34=6|52=20270108-09:30:00.404|11=M1|37=X2|17=K5|150=4|39=4|38=200|14=0|151=0|10=167|
8=FIX.4.4|9=103|35=8|49=EXCH|56=FIRM|34=7|52=20270108-09:30:00.404|11=M1|41=C1|37=X3|17=K6|150=4|39=4|38=50|14=0|151=0|10=183|
