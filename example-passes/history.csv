farm,field,year,source,amount
Ash,South,2026,Soybeans,1
