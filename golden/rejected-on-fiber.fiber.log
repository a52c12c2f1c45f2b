8=FIX.4.4|9=63|35=A|49=FIRM|56=EXCH|34=1|52=20270108-09:30:00.010|98=0|108=30|10=070|
8=FIX.4.4|9=63|35=A|49=EXCH|56=FIRM|34=1|52=20270108-09:30:00.011|98=0|108=30|10=071|
8=FIX.4.4|9=90|35=D|49=FIRM|56=EXCH|34=2|52=20270108-09:30:00.100|11=B1|55=APEX|54=2|38=200|40=2|44=7.25|10=116|
8=FIX.4.4|9=88|35=j|49=EXCH|56=FIRM|34=2|52=20270108-09:30:00.108|45=2|372=D|380=2|58=Unknown security|10=155|
8=FIX.4.4|9=51|35=5|49=FIRM|56=EXCH|34=3|52=20270108-09:30:00.510|10=037|
8=FIX.4.4|9=51|35=5|49=EXCH|56=FIRM|34=3|52=20270108-09:30:00.511|10=038|
