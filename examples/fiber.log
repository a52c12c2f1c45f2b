8=FIX.4.4|9=63|35=A|49=FIRM|56=EXCH|34=1|52=20270108-09:30:07.000|98=0|108=30|10=076|
8=FIX.4.4|9=63|35=A|49=EXCH|56=FIRM|34=1|52=20270108-09:30:07.007|98=0|108=30|10=083|
8=FIX.4.4|9=145|35=8|49=EXCH|56=FIRM|34=2|52=20270108-09:30:07.008|97=Y|11=A1|37=X1|17=E2|150=F|39=1|32=30|31=10.50|38=100|14=30|151=70|60=20270108-09:30:05.000|10=160|
8=FIX.4.4|9=96|35=G|49=FIRM|56=EXCH|34=2|52=20270108-09:30:08.000|11=A3|41=A1|55=ACME|54=1|38=80|40=2|44=10.55|10=132|
8=FIX.4.4|9=114|35=8|49=EXCH|56=FIRM|34=3|52=20270108-09:30:08.007|11=A3|41=A1|37=X1|17=E3|150=5|39=1|38=80|44=10.55|14=30|151=50|10=173|
8=FIX.4.4|9=104|35=8|49=EXCH|56=FIRM|34=4|52=20270108-09:30:09.000|11=A3|37=X1|17=E4|19=E2|150=H|39=0|38=80|14=0|151=80|10=245|
8=FIX.4.4|9=113|35=8|49=EXCH|56=FIRM|34=5|52=20270108-09:30:11.000|11=A3|37=X1|17=E5|150=F|39=2|32=80|31=10.55|38=80|14=80|151=0|10=119|
8=FIX.4.4|9=90|35=D|49=FIRM|56=EXCH|34=3|52=20270108-09:31:00.000|11=B1|55=APEX|54=2|38=200|40=2|44=7.25|10=117|
8=FIX.4.4|9=100|35=8|49=EXCH|56=FIRM|34=6|52=20270108-09:31:00.007|11=B1|37=X2|17=E6|150=0|39=0|38=200|14=0|151=200|10=017|
8=FIX.4.4|9=115|35=8|49=EXCH|56=FIRM|34=8|52=20270108-09:31:03.000|11=B1|37=X2|17=E8|150=F|39=2|32=150|31=7.25|38=200|14=200|151=0|10=214|
