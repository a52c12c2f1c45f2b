order_id,exec_id,quantity,price
X1,E2,30,10.50
X3,E5,4,10.55
X3,E6,6,10.5
