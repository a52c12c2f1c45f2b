8=FIX.4.4|9=139|35=8|49=EXCH|56=FIRM|34=4|52=20270108-09:30:00.300|11=A|37=X1|17=E3|150=F|39=1|32=10|31=10.50|38=100|14=40|151=60|60=20270108-09:30:00.300|10=094|
8=FIX.4.4|9=95|35=G|49=FIRM|56=EXCH|34=3|52=20270108-09:30:00.400|11=A2|41=A|55=ACME|54=1|38=80|40=2|44=10.60|10=074|
8=FIX.4.4|9=138|35=8|49=EXCH|56=FIRM|34=5|52=20270108-09:30:00.401|11=A2|37=X2|17=E4|150=5|39=1|41=A|44=10.60|38=80|14=40|151=40|60=20270108-09:30:00.401|10=063|
8=FIX.4.4|9=145|35=8|49=EXCH|56=FIRM|34=6|52=20270108-09:30:00.500|11=A2|37=X2|17=E5|150=G|39=1|19=E2|32=25|31=10.40|38=80|14=35|151=45|60=20270108-09:30:00.500|10=153|
8=FIX.4.4|9=139|35=8|49=EXCH|56=FIRM|34=7|52=20270108-09:30:00.600|11=A2|37=X2|17=E6|150=F|39=1|32=20|31=10.60|38=80|14=55|151=25|60=20270108-09:30:00.600|10=125|
8=FIX.4.4|9=130|35=8|49=EXCH|56=FIRM|34=8|52=20270108-09:30:00.700|11=A2|37=X2|17=E7|150=H|39=1|19=E6|38=80|14=35|151=45|60=20270108-09:30:00.700|10=001|
