source,unit,years_ago,N,P2O5,K2O
Dairy manure,ton,0,3,3,6
Dairy manure,ton,1,1,0.5,1
Dairy manure,ton,2,0.5,,
Soybeans,crop,1,40,,
Soybeans,crop,2,10,,
