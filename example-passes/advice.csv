crop,nutrient,soil,from,rate
Corn,N,,,160
Corn,P2O5,,,60
Corn,K2O,,,75
