currency,rate
USD,1
EUR,1.0842
GBP,1.2715
JPY,0.006513
