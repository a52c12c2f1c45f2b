order_id,client_id,exec_id,quantity,price
X1,,E2,30,10.50
X3,C,E5,4,10.55
X3,C,E6,6,10.5
