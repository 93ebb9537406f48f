schedule,pass,products,limit_N
Split,Planting,DAP;Potash;Urea,30
Split,Sidedress,UAN,100
