giver,receiver,limit,from,until
Bea Ortiz,Cy Dunn,20000,2026-04-06,2026-04-17
Cy Dunn,Di Shah,25000,2026-05-11,2026-05-15
