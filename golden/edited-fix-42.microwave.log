# edited by hand
09:30 8=FIX.4.29=8235=D49=FIRM56=EXCH34=152=20270108-09:30:01.00011=A155=ACME54=538=10040=110=232
09:30 8=FIX.4.29=9835=849=EXCH56=FIRM34=152=20270108-09:30:02.00011=A137=X117=K120=0150=039=014=0151=10010=119

09:30 8=FIX.4.29=11235=849=EXCH56=FIRM34=252=20270108-09:30:03.00011=A137=X117=E120=0150=139=132=6031=10.514=60151=4010=015
09:30 8=FIX.4.29=12035=849=EXCH56=FIRM34=352=20270108-09:30:04.00011=A137=X117=E219=E120=2150=139=132=4031=10.12514=40151=6010=147
09:30 8=FIX.4.29=9735=849=EXCH56=FIRM34=452=20270108-09:30:05.00011=A137=X117=K220=0150=C39=C14=40151=010=118
