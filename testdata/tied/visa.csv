start,end,product,country,commercial
40,44,Visa Classic,US,no
44,49,Visa Business,US,yes
