Checked 14 orders.
Groups flagged: 2
Groups cleared by a delegation or a senior signature: 1
Recurring patterns set aside: 1

FLAGGED 1: 3 orders totaling 12,150.49
  That is 7,150.49 more than any of its approvers could approve.
    Order   Date          Amount  Approver  Authority  Supplier      Description
    PO-121  2026-03-02  4,950.00  Ann Lee    5,000.00  Acme Ltd      Laptops, part 1
    PO-122  2026-03-03  4,899.99  Ann Lee    5,000.00  Apex Trading  Laptops, part 2
    PO-124  2026-03-06  2,300.50  Ann Lee    5,000.00  ACME Ltd.     Laptop docks
  Authority held that day:
    PO-121, PO-122, PO-124: Ann Lee's own limit of 5,000.00 (from 2025-01-01)
  Grouped because:
    Time: 4 days from first to last (the window is 14 days)
    Project: Sales refit, for every order
    Description: each is at least 66% like that of PO-121 (50% is needed)
    Supplier: Acme Ltd is related to Apex Trading (same bank account)

FLAGGED 2: 2 orders totaling 9,500.00
  That is 2,000.00 more than any of its approvers could approve.
    Order   Date          Amount  Approver  Authority  Supplier   Description
    PO-140  2026-05-12  4,800.00  Di Shah    7,500.00  Northpump  Valves
    PO-141  2026-05-12  4,700.00  Di Shah    7,500.00  Northpump  Spare valves
  Authority held that day:
    PO-140, PO-141: Cy Dunn's own limit of 7,500.00 (from 2026-05-01), delegated to Di Shah up to 25,000.00 (2026-05-11 to 2026-05-15)
  Grouped because:
    Time: the same day (the window is 14 days)
    Project: Plant, for every order
    Description: each is at least 66% like that of PO-140 (50% is needed)
    Supplier: Northpump, for every order

CLEARED 1: 2 orders totaling 13,500.00
  Cy Dunn approved PO-130 on 2026-04-07 with authority for 20,000.00.
    Order   Date          Amount  Approver  Authority  Supplier   Description
    PO-130  2026-04-07  7,000.00  Cy Dunn   20,000.00  Northpump  Pump overhaul phase 1
    PO-131  2026-04-09  6,500.00  Cy Dunn   20,000.00  Northpump  Pump overhaul phase 2
  Authority held that day:
    PO-130, PO-131: Bea Ortiz's own limit of 50,000.00 (from 2025-01-01), delegated to Cy Dunn up to 20,000.00 (2026-04-06 to 2026-04-17)
  Grouped because:
    Time: 2 days from first to last (the window is 14 days)
    Project: Plant, for every order
    Description: each is at least 100% like that of PO-130 (50% is needed)
    Supplier: Northpump, for every order

RECURRING 1: 5 orders totaling 14,280.00
  About every 14 days from 2026-01-05 to 2026-03-02
  Like PO-101: Office cleaning, from Brightside Cleaning, for 2,800.00
  Project: Facilities
  Orders: PO-101, PO-104, PO-109, PO-115, PO-120
