8=FIX.4.4|9=63|35=A|49=FIRM|56=EXCH|34=1|52=20270108-09:30:00.000|98=0|108=30|10=069|
8=FIX.4.4|9=63|35=A|49=EXCH|56=FIRM|34=1|52=20270108-09:30:00.001|98=0|108=30|10=070|
8=FIX.4.4|9=90|35=D|49=FIRM|56=EXCH|34=2|52=20270108-09:30:00.100|11=A|55=ACME|54=1|38=100|40=2|44=10.50|10=080|
8=FIX.4.4|9=124|35=8|49=EXCH|56=FIRM|34=2|52=20270108-09:30:00.101|11=A|37=X1|17=E1|150=0|39=0|38=100|14=0|151=100|60=20270108-09:30:00.101|10=152|
8=FIX.4.4|9=139|35=8|49=EXCH|56=FIRM|34=3|52=20270108-09:30:00.200|11=A|37=X1|17=E2|150=F|39=1|32=30|31=10.50|38=100|14=30|151=70|60=20270108-09:30:00.200|10=092|
8=FIX.4.4|9=139|35=8|49=EXCH|56=FIRM|34=4|52=20270108-09:30:00.300|11=A|37=X1|17=E3|150=F|39=1|32=10|31=10.50|38=100|14=40|151=60|60=20270108-09:30:00.300|10=094|
8=FIX.4.4|9=139|35=8|49=EXCH|56=FIRM|34=5|52=20270108-09:30:00.400|11=A|37=X1|17=E4|150=F|39=1|32=20|31=10.50|38=100|14=60|151=40|60=20270108-09:30:00.400|10=099|
8=FIX.4.4|9=144|35=8|49=EXCH|56=FIRM|34=6|52=20270108-09:30:00.500|11=A|37=X1|17=E5|150=G|39=1|19=E4|32=0|31=10.50|38=100|14=40|151=60|60=20270108-09:30:00.500|10=083|
8=FIX.4.4|9=139|35=8|49=EXCH|56=FIRM|34=7|52=20270108-09:30:00.600|11=A|37=X1|17=E6|150=F|39=2|32=60|31=10.50|38=100|14=100|151=0|60=20270108-09:30:00.600|10=103|
8=FIX.4.4|9=145|35=8|49=EXCH|56=FIRM|34=8|52=20270108-09:30:00.700|11=A|37=X1|17=E7|150=G|39=2|19=E6|32=60|31=10.45|38=100|14=100|151=0|60=20270108-09:30:00.700|10=144|
