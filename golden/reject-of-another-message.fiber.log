8=FIX.4.4|9=89|35=D|49=FIRM|56=GW1|34=1|52=20270108-09:30:00.300|11=B1|55=BOLT|54=2|38=200|40=2|44=7.25|10=039|
8=FIX.4.4|9=88|35=D|49=FIRM|56=GW2|34=1|52=20270108-09:30:00.400|11=C1|55=CORE|54=1|38=50|40=2|44=3.00|10=232|
8=FIX.4.4|9=97|35=8|49=GW2|56=FIRM|34=1|52=20270108-09:30:00.404|11=C1|37=X3|17=K3|150=0|39=0|38=50|14=0|151=50|10=062|
8=FIX.4.4|9=66|35=3|49=GW1|56=FIRM|34=1|52=20270108-09:30:00.408|45=1|58=Bad tag|10=186|
