8=FIX.4.4|9=63|35=A|49=FIRM|56=EXCH|34=1|52=20270108-09:30:00.000|98=0|108=30|10=069|
8=FIX.4.4|9=63|35=A|49=EXCH|56=FIRM|34=1|52=20270108-09:30:00.001|98=0|108=30|10=070|
8=FIX.4.4|9=91|35=D|49=FIRM|56=EXCH|34=2|52=20270108-09:30:00.100|11=A1|55=ACME|54=1|38=100|40=2|44=10.50|10=130|
8=FIX.4.4|9=84|35=3|49=EXCH|56=FIRM|34=2|52=20270108-09:30:00.104|45=2|373=5|58=Value is incorrect|10=157|
8=FIX.4.4|9=60|35=2|49=FIRM|56=EXCH|34=3|52=20270108-09:30:00.900|7=2|16=2|10=163|
8=FIX.4.4|9=115|35=3|49=EXCH|56=FIRM|34=2|52=20270108-09:30:00.904|45=2|373=5|58=Value is incorrect|43=Y|122=20270108-09:30:00.104|10=197|
