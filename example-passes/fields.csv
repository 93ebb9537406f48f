farm,field,acres,crop,test_date,schedule
Ash,North,40,Corn,2026-10-12,Split
Ash,South,20,Corn,2026-10-12,Split
Ash,Home,10,Corn,2026-10-12,
