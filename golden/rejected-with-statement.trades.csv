order_id,exec_id,quantity,price
X1,E2,30,10.50
X1,E4,0,
,,0,n/a
X7,E9,10,10.50
