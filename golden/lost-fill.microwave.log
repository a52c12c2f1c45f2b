8=FIX.4.4|9=63|35=A|49=FIRM|56=EXCH|34=1|52=20270108-09:30:00.000|98=0|108=30|10=069|
8=FIX.4.4|9=63|35=A|49=EXCH|56=FIRM|34=1|52=20270108-09:30:00.001|98=0|108=30|10=070|
8=FIX.4.4|9=90|35=D|49=FIRM|56=EXCH|34=2|52=20270108-09:30:00.100|11=A|55=ACME|54=1|38=100|40=2|44=10.50|10=080|
8=FIX.4.4|9=124|35=8|49=EXCH|56=FIRM|34=2|52=20270108-09:30:00.101|11=A|37=X1|17=E1|150=0|39=0|38=100|14=0|151=100|60=20270108-09:30:00.101|10=152|
8=FIX.4.4|9=139|35=8|49=EXCH|56=FIRM|34=3|52=20270108-09:30:00.200|11=A|37=X1|17=E2|150=F|39=1|32=30|31=10.50|38=100|14=30|151=70|60=20270108-09:30:00.200|10=092|
8=FIX.4.4|9=89|35=D|49=FIRM|56=EXCH|34=3|52=20270108-09:30:00.300|11=B|55=APEX|54=2|38=200|40=2|44=7.25|10=078|
8=FIX.4.4|9=124|35=8|49=EXCH|56=FIRM|34=4|52=20270108-09:30:00.301|11=B|37=X2|17=E3|150=0|39=0|38=200|14=0|151=200|60=20270108-09:30:00.301|10=164|
