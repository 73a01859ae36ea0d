start,end,product,country,commercial
4,4,Visa Classic,US,no
448400,448699,Visa Purchasing,US,yes
44850010,44850019,Visa Gift,CA,no
465800,465899,Visa Debit,GB,no
