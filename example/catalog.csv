sku,name,cost,currency,price,target_margin
MUG-1,Stoneware mug,5.55,EUR,10.49,40
TEA-2,"Sencha, 100 g",1250,JPY,10.99,15
POT-3,Cast-iron teapot,24.00,GBP,44.99,45
TIN-4,Tea tin,2.10,USD,7.99,50
CUP-5,Glass cup,3.00,USD,4.99,40
KET-6,Copper kettle,58.00,EUR,64.99,35
BAG-7,Paper filters,0.90,USD,2.25,60
