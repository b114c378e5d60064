sku,cost,currency,price,target_margin,rival_price
A,12.00,USD,19.99,40,18.99
B,12.00,USD,18.99,40,24.99
C,12.00,USD,19.99,40,18.95
D,12.00,USD,15.99,40,13.99
