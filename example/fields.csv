farm,field,acres,crop,test_date,soil_OM,soil_P,soil_K,cap_N,cap_P2O5,cap_K2O
Alder Creek,North 40,38.5,Corn,2026-10-12,3.1,14,118,,,
Alder Creek,Creek Bottom,22,Corn,2026-10-12,2.4,20,95,120,,
Alder Creek,Back Hill,17.25,Soybeans,2021-04-02,2.8,25,140,,,
Novak Brothers,Home,61,Soybeans,2026-11-03,,12,170,5,,
Novak Brothers,Rented East,45,Corn,,,,,,,
