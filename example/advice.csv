crop,nutrient,soil,from,rate
Corn,N,OM,0,180
Corn,N,OM,2,160
Corn,N,OM,10,110
Corn,P2O5,P,0,90
Corn,P2O5,P,16,60
Corn,P2O5,P,31,0
Corn,K2O,K,0,120
Corn,K2O,K,101,75
Corn,K2O,K,161,0
Soybeans,N,,,0
Soybeans,P2O5,P,0,70
Soybeans,P2O5,P,16,40
Soybeans,P2O5,P,31,0
Soybeans,K2O,K,0,130
Soybeans,K2O,K,101,85
Soybeans,K2O,K,161,0
