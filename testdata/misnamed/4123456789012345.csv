date,amount
