class,price,longest,middle,shortest,total
Flat,2.10,340,250,30,
Size 60,7.50,,,,600
Size 80,8.50,,,,800
Size 100,10.50,,,,1000
Size 120,12.00,,,,1200
Size 160,17.00,1000,,,1600
