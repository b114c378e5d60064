sku,category,cost,currency,price,target_margin
A,kitchen,1.50,USD,2.99,60
B,kitchen,60.24,USD,95.99,40
C,tools,7.00,USD,10.49,30
D,clearance,110.00,USD,149.99,0
