order_id,exec_id,quantity,price
X1,E7,60,10.40
X1,E2,30,10.50
X1,E4,20,10.50
X1,E6,60,10.45
X1,E9,5,10.50
