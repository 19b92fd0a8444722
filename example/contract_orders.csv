id,date,supplier,project,description,amount,approver,contract
PO-201,2026-03-02,Dale Dairy,Canteen,Milk,2600.00,Ann Lee,C-1
PO-202,2026-03-03,Dale Dairy,Canteen,Milk,2600.00,Ann Lee,C-1
PO-203,2026-03-09,Dale Dairy,Canteen,Milk,2600.00,Ann Lee,C-1
PO-204,2026-04-06,Dale Dairy,Canteen,Milk,2600.00,Ann Lee,C-1
PO-205,2026-04-07,Oakline,Canteen,Stools,900.00,Ann Lee,
