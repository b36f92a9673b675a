order,line,customer_id
101,1,2
101,2,2
102,1,5
102,2,5
103,1,2
103,2,2
104,1,9
