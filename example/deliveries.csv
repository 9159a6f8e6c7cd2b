shop,grain,date,kg
Amba,rice,2026-02-02,9300
Belur,rice,2026-02-02,10200
Chandor,rice,2026-02-02,9650
Devli,rice,2026-02-02,10500
Erandol,rice,2026-02-02,10300
Gokul,rice,2026-02-02,10100
Harda,rice,2026-02-02,10050
Indapur,rice,2026-02-02,10450
Jalna,rice,2026-02-02,11500
Amba,rice,2026-03-02,10850
Belur,rice,2026-03-02,11300
Chandor,rice,2026-03-02,7900
Devli,rice,2026-03-02,10300
Erandol,rice,2026-03-07,10700
Gokul,rice,2026-03-02,10500
Harda,rice,2026-03-02,9000
Indapur,rice,2026-03-02,7600
Jalna,rice,2026-03-02,11750
