class,price,longest,middle,shortest,total,weight,divisor,girth
Letter,2.10,340,250,30,,500,,
Small,4.50,600,,,,2000,,
Medium,7.00,1200,,,,10000,5000,
Large,15.00,,,,,25000,6000,2400
