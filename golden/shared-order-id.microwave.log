8=FIX.4.4|9=63|35=A|49=FIRM|56=EXCH|34=1|52=20270108-09:30:00.000|98=0|108=30|10=069|
8=FIX.4.4|9=63|35=A|49=EXCH|56=FIRM|34=1|52=20270108-09:30:00.001|98=0|108=30|10=070|
8=FIX.4.4|9=90|35=D|49=FIRM|56=EXCH|34=2|52=20270108-09:30:00.100|11=A|55=ACME|54=1|38=100|40=2|44=10.50|10=080|
8=FIX.4.4|9=124|35=8|49=EXCH|56=FIRM|34=2|52=20270108-09:30:00.101|11=A|37=X1|17=E1|150=0|39=0|38=100|14=0|151=100|60=20270108-09:30:00.101|10=152|
8=FIX.4.4|9=89|35=D|49=FIRM|56=EXCH|34=3|52=20270108-09:30:00.200|11=B|55=APEX|54=2|38=200|40=2|44=7.25|10=077|
8=FIX.4.4|9=124|35=8|49=EXCH|56=FIRM|34=3|52=20270108-09:30:00.201|11=B|37=X2|17=E2|150=0|39=0|38=200|14=0|151=200|60=20270108-09:30:00.201|10=160|
8=FIX.4.4|9=88|35=D|49=FIRM|56=EXCH|34=4|52=20270108-09:30:00.300|11=C|55=BOLT|54=1|38=50|40=2|44=3.00|10=025|
8=FIX.4.4|9=122|35=8|49=EXCH|56=FIRM|34=4|52=20270108-09:30:00.301|11=C|37=X2|17=E3|150=0|39=0|38=50|14=0|151=50|60=20270108-09:30:00.301|10=073|
8=FIX.4.4|9=138|35=8|49=EXCH|56=FIRM|34=6|52=20270108-09:30:00.500|11=A|37=X1|17=E5|150=F|39=1|32=30|31=10.50|38=90|14=30|151=60|60=20270108-09:30:00.500|10=062|
