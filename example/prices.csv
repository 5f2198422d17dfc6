region,family,size,units,hourly_price
west,m5,large,4,1.00
west,m5,xlarge,8,2.00
east,c5,large,4,0.80
