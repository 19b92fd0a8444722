Checked 5 orders.
Groups flagged: 0
Groups cleared by a delegation or a senior signature: 0
Recurring patterns set aside: 0
Contracts: 1 (0 not honored, 1 order not covered)

CONTRACT 1: 3 orders totaling 7,800.00
  C-1 with Dale Dairy, up to 10,000.00 (2026-01-01 to 2026-12-31)
  Project: any
  Bea Ortiz signed it on 2025-12-15 with authority for 50,000.00.
  Authority held that day: Bea Ortiz's own limit of 50,000.00 (from 2025-01-01)
  Honored, with 2,200.00 left.
  Orders: PO-201, PO-202, PO-203
  Not covered:
    PO-204: 2,600.00 on 2026-04-06, over the ceiling
