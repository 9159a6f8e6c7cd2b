shop,open_days,group
Amba,Mon-Sat,rural
Belur,Mon-Sat,rural
Chandor,Mon-Sat,rural
Devli,Mon-Sat,rural
Erandol,Mon-Sat,rural
Gokul,Mon-Sat,rural
Harda,Mon-Sat,rural
Indapur,Mon-Sat,rural
Jalna,Mon-Sat,rural
