8=FIX.4.4|9=63|35=A|49=FIRM|56=EXCH|34=1|52=20270108-09:30:00.000|98=0|108=30|10=069|
8=FIX.4.4|9=63|35=A|49=EXCH|56=FIRM|34=1|52=20270108-09:30:00.001|98=0|108=30|10=070|
8=FIX.4.4|9=91|35=D|49=FIRM|56=EXCH|34=2|52=20270108-09:30:00.100|11=A1|55=ACME|54=1|38=100|40=2|44=10.00|10=125|
