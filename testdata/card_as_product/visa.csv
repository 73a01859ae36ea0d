start,end,product,country,commercial
4,4,Visa Classic,US,no
412345,412345,4123 4567 8901 2345,US,no
