id,date,supplier,project,description,amount,approver
PO-101,2026-01-05,Brightside Cleaning,Facilities,Office cleaning,2800.00,Ann Lee
PO-104,2026-01-19,Brightside Cleaning,Facilities,Office cleaning,2800.00,Ann Lee
PO-109,2026-02-02,Brightside Cleaning,Facilities,Office cleaning,2800.00,Ann Lee
PO-112,2026-02-10,Oakline,Head office,Boardroom table,18000.00,Bea Ortiz
PO-113,2026-02-11,Oakline,Head office,Boardroom chairs,9500.00,Bea Ortiz
PO-115,2026-02-16,Brightside Cleaning,Facilities,Office cleaning,2940.00,Ann Lee
PO-120,2026-03-02,Brightside Cleaning,Facilities,Office cleaning,2940.00,Ann Lee
PO-121,2026-03-02,Acme Ltd,Sales refit,"Laptops, part 1",4950.00,Ann Lee
PO-122,2026-03-03,Apex Trading,Sales refit,"Laptops, part 2",4899.99,Ann Lee
PO-124,2026-03-06,ACME Ltd.,Sales refit,Laptop docks,2300.50,Ann Lee
PO-130,2026-04-07,Northpump,Plant,Pump overhaul phase 1,7000.00,Cy Dunn
PO-131,2026-04-09,Northpump,Plant,Pump overhaul phase 2,6500.00,Cy Dunn
PO-140,2026-05-12,Northpump,Plant,Valves,4800.00,Di Shah
PO-141,2026-05-12,Northpump,Plant,Spare valves,4700.00,Di Shah
