order_id,client_id,exec_id,quantity,price
X1,A3,E5,80,10.55
X2,B1,E7,50,7.25
X2,B1,E8,150,7.25
X7,,E9,10,10.50
