shop,grain,date,kg
Amba,rice,2026-02-01,1240.5
Belur,rice,2026-02-01,980
Chandor,rice,2026-02-01,1105.25
Devli,rice,2026-02-01,1500
Erandol,rice,2026-02-01,1320
Gokul,rice,2026-02-01,840
Harda,rice,2026-02-01,1210.75
Indapur,rice,2026-02-01,1460
Jalna,rice,2026-02-01,1390
Amba,rice,2026-03-17,6793
Jalna,rice,2026-03-19,6120
