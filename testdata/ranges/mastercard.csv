start,end,product,country,commercial
51,55,Mastercard Standard,US,no
2221,2720,Mastercard Standard,US,no
556000,556999,Mastercard Corporate,DE,yes
