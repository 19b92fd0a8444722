id,supplier,project,ceiling,from,until,approver,signed
C-1,Dale Dairy,,10000,2026-01-01,2026-12-31,Bea Ortiz,2025-12-15
