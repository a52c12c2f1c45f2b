order_id,exec_id,quantity,price
X1,E2,30,10.50
