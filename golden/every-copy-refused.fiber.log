8=FIX.4.4|9=89|35=D|49=FIRM|56=EXCH|34=5|52=20270108-09:30:00.500|11=C1|55=CORE|54=1|38=50|40=2|44=3.00|10=070|
