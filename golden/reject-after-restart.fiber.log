8=FIX.4.4|9=89|35=D|49=FIRM|56=EXCH|34=3|52=20270108-09:30:02.200|11=C1|55=CORE|54=1|38=50|40=2|44=3.00|10=067|
8=FIX.4.4|9=67|35=3|49=EXCH|56=FIRM|34=3|52=20270108-09:30:02.204|45=3|58=Bad tag|10=020|
