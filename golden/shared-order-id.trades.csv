order_id,exec_id,quantity,price
X1,E5,30,10.50
X2,E4,50,3
