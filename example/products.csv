product,for,bag_lb,N,P2O5,K2O
DAP 18-46-0,P2O5,50,18,46,
Triple super 0-46-0,P2O5,50,,46,
Potash 0-0-60,K2O,50,,,60
Urea 46-0-0,N,50,46,,
