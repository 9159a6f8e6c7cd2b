shop,from,to,reason
,2026-03-04,,public holiday
Harda,2026-03-09,2026-03-14,road closed
Indapur,2026-03-09,2026-03-14,road closed
