order_id,exec_id,quantity,price
X1,E2,30,10.50
X2,E4,50,7.25
