product,for,bag_lb,N,P2O5,K2O
DAP,P2O5,50,18,46,
Potash,K2O,50,,,60
Urea,N,50,46,,
UAN,N,50,32,,
