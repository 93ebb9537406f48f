farm,field,year,source,amount
Alder Creek,North 40,2026,Soybeans,1
Alder Creek,North 40,2027,Dairy manure,12
Alder Creek,North 40,2025,Dairy manure,15
Alder Creek,North 40,2022,Dairy manure,20
