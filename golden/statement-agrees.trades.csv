price,note,exec_id,quantity,order_id
10.4,"corrected, ""late""",E5,25.00,X1

10.500,,E3,10,"X2"
10.60,busted,E6,0,X2
