start,end,product,country,commercial
49,40,Visa Classic,US,no
