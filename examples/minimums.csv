class,price,longest,middle,shortest,total,min_longest,min_middle
Letter,2.10,340,250,30,,140,90
Small,4.50,600,,,,100,70
Large,9.00,1200,,,,150,110
