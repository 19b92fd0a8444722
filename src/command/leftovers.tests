// Leftover groups, as the command reports them.
import server/scenarios { CommandResult }
import ./tables { Tables, audit }

test "an extra order beside a pattern is reported" with scenarios {
  orders = """
    M1,2026-01-01,Acme,Refit,Laptops,4900.00,Ann Lee
    M2,2026-02-01,Acme,Refit,Laptops,4900.00,Ann Lee
    M3,2026-03-01,Acme,Refit,Laptops,4900.00,Ann Lee
    M4,2026-04-01,Acme,Refit,Laptops,4900.00,Ann Lee
    M5,2026-05-01,Acme,Refit,Laptops,4900.00,Ann Lee
    M6,2026-06-01,Acme,Refit,Laptops,4900.00,Ann Lee
    X1,2026-03-01,Acme,Refit,Laptops,4900.00,Ann Lee

    """
  expected = """
    Checked 7 orders.
    Groups flagged: 0
    Groups cleared by a delegation or a senior signature: 0
    Recurring patterns set aside: 1
    Leftover groups: 1 (1 needed higher approval)

    LEFTOVER 1: 1 order totaling 4,900.00
      Beside M3 of RECURRING 1: 4,900.00 on 2026-03-01, approved by Ann Lee with authority for 5,000.00.
      Together they total 9,800.00, which is 4,800.00 more than any of their approvers could approve.
        Order  Date          Amount  Approver  Authority  Supplier  Description
        X1     2026-03-01  4,900.00  Ann Lee    5,000.00  Acme      Laptops
      Authority held that day:
        X1: Ann Lee's own limit of 5,000.00 (from 2025-01-01)
      Grouped because:
        Time: the same day (the window is 14 days)
        Project: Refit, for every order
        Description: each is at least 100% like that of M3 (50% is needed)
        Supplier: Acme, for every order

    RECURRING 1: 6 orders totaling 29,400.00
      About every 31 days from 2026-01-01 to 2026-06-01
      Like M1: Laptops, from Acme, for 4,900.00
      Project: Refit
      Orders: M1, M2, M3, M4, M5, M6

    """
  expect audit(Tables { orders }) == CommandResult { exit_code: 1, stdout: expected }
}

test "an order just past a flagged group's window is reported" with scenarios {
  orders = """
    P1,2026-03-01,Acme,Refit,Laptops,200.00,Ann Lee
    P2,2026-03-15,Acme,Refit,Laptops,4900.00,Ann Lee
    P3,2026-03-16,Acme,Refit,Laptops,4900.00,Ann Lee

    """
  expected = """
    Checked 3 orders.
    Groups flagged: 1
    Groups cleared by a delegation or a senior signature: 0
    Recurring patterns set aside: 0
    Leftover groups: 1 (1 needed higher approval)

    FLAGGED 1: 2 orders totaling 5,100.00
      That is 100.00 more than any of its approvers could approve.
        Order  Date          Amount  Approver  Authority  Supplier  Description
        P1     2026-03-01    200.00  Ann Lee    5,000.00  Acme      Laptops
        P2     2026-03-15  4,900.00  Ann Lee    5,000.00  Acme      Laptops
      Authority held that day:
        P1, P2: Ann Lee's own limit of 5,000.00 (from 2025-01-01)
      Grouped because:
        Time: 14 days from first to last (the window is 14 days)
        Project: Refit, for every order
        Description: each is at least 100% like that of P1 (50% is needed)
        Supplier: Acme, for every order

    LEFTOVER 1: 1 order totaling 4,900.00
      Beside P2 of FLAGGED 1: 4,900.00 on 2026-03-15, approved by Ann Lee with authority for 5,000.00.
      Together they total 9,800.00, which is 4,800.00 more than any of their approvers could approve.
        Order  Date          Amount  Approver  Authority  Supplier  Description
        P3     2026-03-16  4,900.00  Ann Lee    5,000.00  Acme      Laptops
      Authority held that day:
        P3: Ann Lee's own limit of 5,000.00 (from 2025-01-01)
      Grouped because:
        Time: at most 1 day from P2 (the window is 14 days)
        Project: Refit, for every order
        Description: each is at least 100% like that of P2 (50% is needed)
        Supplier: Acme, for every order

    """
  expect audit(Tables { orders }) == CommandResult { exit_code: 1, stdout: expected }
}

test "the rest of a split is reported when a pattern takes its middle" with scenarios {
  orders = """
    M1,2026-01-01,Acme,Refit,Laptops,2400.00,Ann Lee
    M2,2026-02-01,Acme,Refit,Laptops,2400.00,Ann Lee
    M3,2026-03-01,Acme,Refit,Laptops,2400.00,Ann Lee
    M4,2026-04-01,Acme,Refit,Laptops,2400.00,Ann Lee
    M5,2026-05-01,Acme,Refit,Laptops,2400.00,Ann Lee
    M6,2026-06-01,Acme,Refit,Laptops,2400.00,Ann Lee
    S1,2026-07-01,Acme,Refit,Laptops part 1,2400.00,Ann Lee
    S2,2026-07-02,Apex,Refit,Laptops part 2,2400.00,Ann Lee
    S3,2026-07-04,Acme,Refit,Laptop docks,2400.00,Ann Lee

    """
  expected = """
    Checked 9 orders.
    Groups flagged: 0
    Groups cleared by a delegation or a senior signature: 0
    Recurring patterns set aside: 1
    Leftover groups: 1 (1 needed higher approval)

    LEFTOVER 1: 2 orders totaling 4,800.00
      Beside S2 of RECURRING 1: 2,400.00 on 2026-07-02, approved by Ann Lee with authority for 5,000.00.
      Together they total 7,200.00, which is 2,200.00 more than any of their approvers could approve.
        Order  Date          Amount  Approver  Authority  Supplier  Description
        S1     2026-07-01  2,400.00  Ann Lee    5,000.00  Acme      Laptops part 1
        S3     2026-07-04  2,400.00  Ann Lee    5,000.00  Acme      Laptop docks
      Authority held that day:
        S1, S3: Ann Lee's own limit of 5,000.00 (from 2025-01-01)
      Grouped because:
        Time: at most 2 days from S2 (the window is 14 days)
        Project: Refit, for every order
        Description: each is at least 66% like that of S2 (50% is needed)
        Supplier: Acme is related to Apex (same owner)

    RECURRING 1: 7 orders totaling 16,800.00
      About every 31 days from 2026-01-01 to 2026-07-02
      Like M1: Laptops, from Acme, for 2,400.00
      Project: Refit
      Orders: M1, M2, M3, M4, M5, M6, S2

    """
  related = "Acme,Apex,same owner\n"
  expect audit(Tables { orders, related }) == CommandResult { exit_code: 1, stdout: expected }
}

test "a leftover order has to be close, alike and a cent over the limit" with scenarios {
  orders = """
    M1,2026-01-01,Acme,Refit,Laptops,4900.00,Ann Lee
    M2,2026-02-01,Acme,Refit,Laptops,4900.00,Ann Lee
    M3,2026-03-01,Acme,Refit,Laptops,4900.00,Ann Lee
    M4,2026-04-01,Acme,Refit,Laptops,4900.00,Ann Lee
    M5,2026-05-01,Acme,Refit,Laptops,4900.00,Ann Lee
    M6,2026-06-01,Acme,Refit,Laptops,4900.00,Ann Lee
    X1,2026-01-25,Acme,Refit,Laptop bags,100.01,Ann Lee
    X2,2026-03-09,Acme,Refit,Laptop bags,4900.00,Ann Lee
    X3,2026-04-08,Acme,Refit,Laptop bags,100.00,Ann Lee
    X4,2026-05-01,Acme,Depot,Laptops,4900.00,Ann Lee
    X5,2026-05-01,Bolt,Refit,Laptops,4900.00,Ann Lee
    X6,2026-05-01,Acme,Refit,Chairs,4900.00,Ann Lee

    """
  expected = """
    Checked 12 orders.
    Groups flagged: 0
    Groups cleared by a delegation or a senior signature: 0
    Recurring patterns set aside: 1
    Leftover groups: 1 (1 needed higher approval)

    LEFTOVER 1: 1 order totaling 100.01
      Beside M2 of RECURRING 1: 4,900.00 on 2026-02-01, approved by Ann Lee with authority for 5,000.00.
      Together they total 5,000.01, which is 0.01 more than any of their approvers could approve.
        Order  Date        Amount  Approver  Authority  Supplier  Description
        X1     2026-01-25  100.01  Ann Lee    5,000.00  Acme      Laptop bags
      Authority held that day:
        X1: Ann Lee's own limit of 5,000.00 (from 2025-01-01)
      Grouped because:
        Time: at most 7 days from M2 (the window is 7 days)
        Project: Refit, for every order
        Description: each is at least 66% like that of M2 (50% is needed)
        Supplier: Acme, for every order

    RECURRING 1: 6 orders totaling 29,400.00
      About every 31 days from 2026-01-01 to 2026-06-01
      Like M1: Laptops, from Acme, for 4,900.00
      Project: Refit
      Orders: M1, M2, M3, M4, M5, M6

    """
  expect audit(Tables { orders }, "--window 7") == CommandResult { exit_code: 1, stdout: expected }
}

test "a leftover group that someone had authority for is listed, and isn't a finding"
    with scenarios {
  orders = """
    M1,2026-01-01,Acme,Refit,Laptops,4900.00,Ann Lee
    M2,2026-02-01,Acme,Refit,Laptops,4900.00,Ann Lee
    M3,2026-03-01,Acme,Refit,Laptops,4900.00,Ann Lee
    M4,2026-04-01,Acme,Refit,Laptops,4900.00,Ann Lee
    M5,2026-05-01,Acme,Refit,Laptops,4900.00,Ann Lee
    M6,2026-06-01,Acme,Refit,Laptops,4900.00,Ann Lee
    M7,2026-07-01,Acme,Refit,Laptops,4900.00,Ann Lee
    M8,2026-08-01,Acme,Refit,Laptops,4900.00,Ann Lee
    M9,2026-09-01,Acme,Refit,Laptops,4900.00,Ann Lee
    X1,2026-04-05,Acme,Refit,Laptops,4900.00,Ann Lee
    X2,2026-08-01,Acme,Refit,Laptops,4900.00,Ann Lee
    X3,2026-08-01,Acme,Refit,Laptops,1.00,Bea Ortiz

    """
  expected = """
    Checked 12 orders.
    Groups flagged: 0
    Groups cleared by a delegation or a senior signature: 0
    Recurring patterns set aside: 1
    Leftover groups: 2 (0 needed higher approval)

    LEFTOVER 1: 2 orders totaling 4,901.00
      Beside M8 of RECURRING 1: 4,900.00 on 2026-08-01, approved by Ann Lee with authority for 5,000.00.
      Together they total 9,801.00, which one of their approvers could approve.
        Order  Date          Amount  Approver   Authority  Supplier  Description
        X2     2026-08-01  4,900.00  Ann Lee     5,000.00  Acme      Laptops
        X3     2026-08-01      1.00  Bea Ortiz  50,000.00  Acme      Laptops
      Authority held that day:
        X2: Ann Lee's own limit of 5,000.00 (from 2025-01-01)
        X3: Bea Ortiz's own limit of 50,000.00 (from 2025-01-01)
      Grouped because:
        Time: the same day (the window is 14 days)
        Project: Refit, for every order
        Description: each is at least 100% like that of M8 (50% is needed)
        Supplier: Acme, for every order

    LEFTOVER 2: 1 order totaling 4,900.00
      Beside M4 of RECURRING 1: 4,900.00 on 2026-04-01, approved by Ann Lee with authority for 9,800.00.
      Together they total 9,800.00, which one of their approvers could approve.
        Order  Date          Amount  Approver  Authority  Supplier  Description
        X1     2026-04-05  4,900.00  Ann Lee    5,000.00  Acme      Laptops
      Authority held that day:
        X1: Ann Lee's own limit of 5,000.00 (from 2025-01-01)
      Grouped because:
        Time: at most 4 days from M4 (the window is 14 days)
        Project: Refit, for every order
        Description: each is at least 100% like that of M4 (50% is needed)
        Supplier: Acme, for every order

    RECURRING 1: 9 orders totaling 44,100.00
      About every 31 days from 2026-01-01 to 2026-09-01
      Like M1: Laptops, from Acme, for 4,900.00
      Project: Refit
      Orders: M1, M2, M3, M4, M5, M6, M7, M8, M9

    """
  delegations = "Bea Ortiz,Ann Lee,9800.00,2026-03-23,2026-04-01\n"
  expect audit(Tables { orders, delegations }) == CommandResult { exit_code: 0, stdout: expected }
}

test "a partner is the largest order in reach, and leftovers come before cleared groups"
    with scenarios {
  orders = """
    P1,2026-03-01,Acme,Refit,Laptops,4900.00,Ann Lee
    P2,2026-03-10,Acme,Refit,Laptops,4800.00,Ann Lee
    P3,2026-03-15,Acme,Refit,Laptops,10.00,Ann Lee
    P4,2026-03-16,Acme,Refit,Laptops,4700.00,Ann Lee
    C1,2026-04-01,Acme,Refit,Desks,4000.00,Ann Lee
    C2,2026-04-02,Acme,Refit,Desks,4000.00,Bea Ortiz

    """
  expected = """
    Checked 6 orders.
    Groups flagged: 1
    Groups cleared by a delegation or a senior signature: 1
    Recurring patterns set aside: 0
    Leftover groups: 1 (1 needed higher approval)

    FLAGGED 1: 3 orders totaling 9,710.00
      That is 4,710.00 more than any of its approvers could approve.
        Order  Date          Amount  Approver  Authority  Supplier  Description
        P1     2026-03-01  4,900.00  Ann Lee    5,000.00  Acme      Laptops
        P2     2026-03-10  4,800.00  Ann Lee    5,000.00  Acme      Laptops
        P3     2026-03-15     10.00  Ann Lee    5,000.00  Acme      Laptops
      Authority held that day:
        P1, P2, P3: Ann Lee's own limit of 5,000.00 (from 2025-01-01)
      Grouped because:
        Time: 14 days from first to last (the window is 14 days)
        Project: Refit, for every order
        Description: each is at least 100% like that of P1 (50% is needed)
        Supplier: Acme, for every order

    LEFTOVER 1: 1 order totaling 4,700.00
      Beside P2 of FLAGGED 1: 4,800.00 on 2026-03-10, approved by Ann Lee with authority for 5,000.00.
      Together they total 9,500.00, which is 4,500.00 more than any of their approvers could approve.
        Order  Date          Amount  Approver  Authority  Supplier  Description
        P4     2026-03-16  4,700.00  Ann Lee    5,000.00  Acme      Laptops
      Authority held that day:
        P4: Ann Lee's own limit of 5,000.00 (from 2025-01-01)
      Grouped because:
        Time: at most 6 days from P2 (the window is 14 days)
        Project: Refit, for every order
        Description: each is at least 100% like that of P2 (50% is needed)
        Supplier: Acme, for every order

    CLEARED 1: 2 orders totaling 8,000.00
      Bea Ortiz approved C2 on 2026-04-02 with authority for 50,000.00.
        Order  Date          Amount  Approver   Authority  Supplier  Description
        C1     2026-04-01  4,000.00  Ann Lee     5,000.00  Acme      Desks
        C2     2026-04-02  4,000.00  Bea Ortiz  50,000.00  Acme      Desks
      Authority held that day:
        C1: Ann Lee's own limit of 5,000.00 (from 2025-01-01)
        C2: Bea Ortiz's own limit of 50,000.00 (from 2025-01-01)
      Grouped because:
        Time: 1 day from first to last (the window is 14 days)
        Project: Refit, for every order
        Description: each is at least 100% like that of C1 (50% is needed)
        Supplier: Acme, for every order

    """
  expect audit(Tables { orders }) == CommandResult { exit_code: 1, stdout: expected }
}

test "of equal partners, the nearest is taken, and then the earliest" with scenarios {
  orders = """
    W1,2026-01-05,Acme,Refit,Cleaning,3000.00,Ann Lee
    W2,2026-01-19,Acme,Refit,Cleaning,3000.00,Ann Lee
    W3,2026-02-02,Acme,Refit,Cleaning,3000.00,Ann Lee
    W4,2026-02-16,Acme,Refit,Cleaning,3000.00,Ann Lee
    W5,2026-03-02,Acme,Refit,Cleaning,3000.00,Ann Lee
    W6,2026-03-16,Acme,Refit,Cleaning,3000.00,Ann Lee
    W7,2026-03-30,Acme,Refit,Cleaning,3000.00,Ann Lee
    W8,2026-04-13,Acme,Refit,Cleaning,3000.00,Ann Lee
    W9,2026-04-27,Acme,Refit,Cleaning,3000.00,Ann Lee
    X1,2026-02-09,Acme,Refit,Window cleaning,2500.00,Ann Lee
    X2,2026-04-11,Acme,Refit,Window cleaning,2500.00,Ann Lee

    """
  expected = """
    Checked 11 orders.
    Groups flagged: 0
    Groups cleared by a delegation or a senior signature: 0
    Recurring patterns set aside: 1
    Leftover groups: 2 (2 needed higher approval)

    LEFTOVER 1: 1 order totaling 2,500.00
      Beside W3 of RECURRING 1: 3,000.00 on 2026-02-02, approved by Ann Lee with authority for 5,000.00.
      Together they total 5,500.00, which is 500.00 more than any of their approvers could approve.
        Order  Date          Amount  Approver  Authority  Supplier  Description
        X1     2026-02-09  2,500.00  Ann Lee    5,000.00  Acme      Window cleaning
      Authority held that day:
        X1: Ann Lee's own limit of 5,000.00 (from 2025-01-01)
      Grouped because:
        Time: at most 7 days from W3 (the window is 14 days)
        Project: Refit, for every order
        Description: each is at least 66% like that of W3 (50% is needed)
        Supplier: Acme, for every order

    LEFTOVER 2: 1 order totaling 2,500.00
      Beside W8 of RECURRING 1: 3,000.00 on 2026-04-13, approved by Ann Lee with authority for 5,000.00.
      Together they total 5,500.00, which is 500.00 more than any of their approvers could approve.
        Order  Date          Amount  Approver  Authority  Supplier  Description
        X2     2026-04-11  2,500.00  Ann Lee    5,000.00  Acme      Window cleaning
      Authority held that day:
        X2: Ann Lee's own limit of 5,000.00 (from 2025-01-01)
      Grouped because:
        Time: at most 2 days from W8 (the window is 14 days)
        Project: Refit, for every order
        Description: each is at least 66% like that of W8 (50% is needed)
        Supplier: Acme, for every order

    RECURRING 1: 9 orders totaling 27,000.00
      About every 14 days from 2026-01-05 to 2026-04-27
      Like W1: Cleaning, from Acme, for 3,000.00
      Project: Refit
      Orders: W1, W2, W3, W4, W5, W6, W7, W8, W9

    """
  expect audit(Tables { orders }) == CommandResult { exit_code: 1, stdout: expected }
}

test "a partner's section is named by its number in the report" with scenarios {
  orders = """
    PO-01,2026-01-05,Acme Ltd,Refit,Desks,4900.00,Ann Lee,
    PO-02,2026-01-06,Acme Ltd,Refit,Desks,4900.00,Ann Lee,
    PO-03,2026-03-02,Acme Ltd,Refit,Laptops,200.00,Ann Lee,
    PO-04,2026-03-16,Acme Ltd,Refit,Laptops,4900.00,Ann Lee,
    PO-05,2026-03-17,Acme Ltd,Refit,Laptops,4900.00,Ann Lee,
    PO-06,2026-05-04,Dale Dairy,Canteen,Milk,4000.00,Ann Lee,C-1
    PO-07,2026-05-05,Dale Dairy,Canteen,Milk,2000.00,Ann Lee,

    """
  contracts = """
    C-1,Dale Dairy,-,,2026-01-01,,Bea Ortiz,2025-12-15
    C-2,Bolt Supply,Plant,5000.01,2026-01-01,2026-12-31,Ann Lee,2025-12-15

    """
  expected = """
    Checked 7 orders.
    Groups flagged: 2
    Groups cleared by a delegation or a senior signature: 0
    Recurring patterns set aside: 0
    Leftover groups: 2 (2 needed higher approval)
    Contracts: 2 (1 not honored, 0 orders not covered)

    FLAGGED 1: 2 orders totaling 9,800.00
      That is 4,800.00 more than any of its approvers could approve.
        Order  Date          Amount  Approver  Authority  Supplier  Description
        PO-01  2026-01-05  4,900.00  Ann Lee    5,000.00  Acme Ltd  Desks
        PO-02  2026-01-06  4,900.00  Ann Lee    5,000.00  Acme Ltd  Desks
      Authority held that day:
        PO-01, PO-02: Ann Lee's own limit of 5,000.00 (from 2025-01-01)
      Grouped because:
        Time: 1 day from first to last (the window is 14 days)
        Project: Refit, for every order
        Description: each is at least 100% like that of PO-01 (50% is needed)
        Supplier: Acme Ltd, for every order

    FLAGGED 2: 2 orders totaling 5,100.00
      That is 100.00 more than any of its approvers could approve.
        Order  Date          Amount  Approver  Authority  Supplier  Description
        PO-03  2026-03-02    200.00  Ann Lee    5,000.00  Acme Ltd  Laptops
        PO-04  2026-03-16  4,900.00  Ann Lee    5,000.00  Acme Ltd  Laptops
      Authority held that day:
        PO-03, PO-04: Ann Lee's own limit of 5,000.00 (from 2025-01-01)
      Grouped because:
        Time: 14 days from first to last (the window is 14 days)
        Project: Refit, for every order
        Description: each is at least 100% like that of PO-03 (50% is needed)
        Supplier: Acme Ltd, for every order

    LEFTOVER 1: 1 order totaling 4,900.00
      Beside PO-04 of FLAGGED 2: 4,900.00 on 2026-03-16, approved by Ann Lee with authority for 5,000.00.
      Together they total 9,800.00, which is 4,800.00 more than any of their approvers could approve.
        Order  Date          Amount  Approver  Authority  Supplier  Description
        PO-05  2026-03-17  4,900.00  Ann Lee    5,000.00  Acme Ltd  Laptops
      Authority held that day:
        PO-05: Ann Lee's own limit of 5,000.00 (from 2025-01-01)
      Grouped because:
        Time: at most 1 day from PO-04 (the window is 14 days)
        Project: Refit, for every order
        Description: each is at least 100% like that of PO-04 (50% is needed)
        Supplier: Acme Ltd, for every order

    LEFTOVER 2: 1 order totaling 2,000.00
      Beside PO-06 of CONTRACT 2: 4,000.00 on 2026-05-04, approved by Ann Lee with authority for 5,000.00.
      Together they total 6,000.00, which is 1,000.00 more than any of their approvers could approve.
        Order  Date          Amount  Approver  Authority  Supplier    Description
        PO-07  2026-05-05  2,000.00  Ann Lee    5,000.00  Dale Dairy  Milk
      Authority held that day:
        PO-07: Ann Lee's own limit of 5,000.00 (from 2025-01-01)
      Grouped because:
        Time: at most 1 day from PO-06 (the window is 14 days)
        Project: Canteen, for every order
        Description: each is at least 100% like that of PO-06 (50% is needed)
        Supplier: Dale Dairy, for every order

    CONTRACT 1: 0 orders totaling 0.00
      C-2 with Bolt Supply, up to 5,000.01 (2026-01-01 to 2026-12-31)
      Project: Plant
      Ann Lee signed it on 2025-12-15 with authority for 5,000.00.
      Authority held that day: Ann Lee's own limit of 5,000.00 (from 2025-01-01)
      Not honored.

    CONTRACT 2: 1 order totaling 4,000.00
      C-1 with Dale Dairy, no ceiling (from 2026-01-01)
      Project: any
      Bea Ortiz signed it on 2025-12-15 with authority for 50,000.00.
      Authority held that day: Bea Ortiz's own limit of 50,000.00 (from 2025-01-01)
      Honored.
      Orders: PO-06

    """
  expect audit(Tables { orders, contracts }) == CommandResult { exit_code: 1, stdout: expected }
}

test "the similarity that's asked for decides what's like a partner" with scenarios {
  orders = """
    1,2026-03-01,Acme,P,,200,Ann Lee
    2,2026-03-15,Acme,P,,4900,Ann Lee
    3,2026-03-16,Acme,P,Desks,4900,Ann Lee

    """
  expect not audit(Tables { orders }, "--similarity 1").stdout.contains("LEFTOVER")
  expect audit(Tables { orders }, "--similarity 0").stdout
    .contains("Description: each is at least 0% like that of 2 (0% is needed)")
}

test "a leftover group is exact at the extremes of dates, amounts and the window" with scenarios {
  orders = """
    1,0001-01-01,Acme,P,Chairs,1,Ann Lee
    2,0001-01-01,Acme,P,Chairs and desks,1,Ann Lee
    3,9999-12-31,Acme,P,Desks,92233720368547756.07,Ann Lee

    """
  run = audit(Tables { orders }, "--window 9223372036854775807")
  expect run.exit_code == 1
  expect run.stdout.contains("LEFTOVER 1: 1 order totaling 92,233,720,368,547,756.07\n")
  expect run.stdout.contains("Together they total 92,233,720,368,547,757.07, which is")
  expect run.stdout.contains("Time: at most 3,652,058 days from 2 ")
}
