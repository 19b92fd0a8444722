approver,limit,from,until
Ann Lee,5000,2025-01-01,
Bea Ortiz,50000,2025-01-01,
Cy Dunn,5000,2025-01-01,2026-04-30
Cy Dunn,7500,2026-05-01,
Di Shah,1000,2025-01-01,
