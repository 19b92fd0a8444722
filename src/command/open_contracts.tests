// Contracts with no ceiling or no end, as the command reports them.
import server/scenarios { CommandResult }
import ./tables { Tables, audit }

test "a contract with no end still has its start and its ceiling" with scenarios {
  orders = """
    PO-1,2025-12-31,Dale Dairy,Canteen,Milk,100.00,Ann Lee,C-1
    PO-2,2026-01-01,Dale Dairy,Canteen,Milk,4000.00,Ann Lee,C-1
    PO-3,2031-06-02,Dale Dairy,Canteen,Milk,4000.00,Ann Lee,C-1
    PO-4,2031-09-01,Dale Dairy,Canteen,Milk,2000.01,Ann Lee,C-1

    """
  contracts = """
    C-1,Dale Dairy,,10000.00,2026-01-01,,Bea Ortiz,2025-12-15

    """
  expected = """
    Checked 4 orders.
    Groups flagged: 0
    Groups cleared by a delegation or a senior signature: 0
    Recurring patterns set aside: 0
    Contracts: 1 (0 not honored, 2 orders not covered)

    CONTRACT 1: 2 orders totaling 8,000.00
      C-1 with Dale Dairy, up to 10,000.00 (from 2026-01-01)
      Project: any
      Bea Ortiz signed it on 2025-12-15 with authority for 50,000.00.
      Authority held that day: Bea Ortiz's own limit of 50,000.00 (from 2025-01-01)
      Honored, with 2,000.00 left.
      Orders: PO-2, PO-3
      Not covered:
        PO-1: 100.00 on 2025-12-31, outside its period
        PO-4: 2,000.01 on 2031-09-01, over the ceiling

    """
  expect audit(Tables { orders, contracts }) == CommandResult { exit_code: 1, stdout: expected }
}

test "a contract with no ceiling covers its orders" with scenarios {
  orders = """
    PO-1,2026-03-02,Dale Dairy,Canteen,Milk,4900.00,Ann Lee,C-1
    PO-2,2026-03-03,Dale Dairy,Canteen,Milk,4900.00,Ann Lee,C-1
    PO-3,2026-03-09,Dale Dairy,Canteen,Milk,2400.50,Ann Lee,C-1

    """
  contracts = """
    C-1,Dale Dairy,,,2026-01-01,2026-12-31,Bea Ortiz,2025-12-15

    """
  expected = """
    Checked 3 orders.
    Groups flagged: 0
    Groups cleared by a delegation or a senior signature: 0
    Recurring patterns set aside: 0
    Contracts: 1 (0 not honored, 0 orders not covered)

    CONTRACT 1: 3 orders totaling 12,200.50
      C-1 with Dale Dairy, no ceiling (2026-01-01 to 2026-12-31)
      Project: any
      Bea Ortiz signed it on 2025-12-15 with authority for 50,000.00.
      Authority held that day: Bea Ortiz's own limit of 50,000.00 (from 2025-01-01)
      Honored.
      Orders: PO-1, PO-2, PO-3

    """
  expect audit(Tables { orders, contracts }) == CommandResult { stdout: expected }
}

test "a junior can't hide a split by leaving a contract's ceiling blank" with scenarios {
  orders = """
    PO-01,2026-01-05,Acme Ltd,Refit,Laptops,4900.00,Ann Lee,C-1
    PO-02,2026-01-06,Acme Ltd,Refit,Laptops,4900.00,Ann Lee,C-1
    PO-03,2026-01-07,Acme Ltd,Refit,Laptops,4900.00,Ann Lee,C-1

    """
  expected = """
    Checked 3 orders.
    Groups flagged: 1
    Groups cleared by a delegation or a senior signature: 0
    Recurring patterns set aside: 0
    Contracts: 1 (0 not honored, 2 orders not covered)

    FLAGGED 1: 2 orders totaling 9,800.00
      That is 4,800.00 more than any of its approvers could approve.
        Order  Date          Amount  Approver  Authority  Supplier  Description
        PO-02  2026-01-06  4,900.00  Ann Lee    5,000.00  Acme Ltd  Laptops
        PO-03  2026-01-07  4,900.00  Ann Lee    5,000.00  Acme Ltd  Laptops
      Authority held that day:
        PO-02, PO-03: Ann Lee's own limit of 5,000.00 (from 2025-01-01)
      Grouped because:
        Time: 1 day from first to last (the window is 14 days)
        Project: Refit, for every order
        Description: each is at least 100% like that of PO-02 (50% is needed)
        Supplier: Acme Ltd, for every order

    CONTRACT 1: 1 order totaling 4,900.00
      C-1 with Acme Ltd, no ceiling (from 2026-01-01)
      Project: any
      Ann Lee signed it on 2026-01-01 with authority for 5,000.00.
      Authority held that day: Ann Lee's own limit of 5,000.00 (from 2025-01-01)
      Honored.
      Orders: PO-01
      Not covered:
        PO-02: 4,900.00 on 2026-01-06, over the signer's authority
        PO-03: 4,900.00 on 2026-01-07, over the signer's authority

    """
  contracts = "C-1,Acme Ltd,,,2026-01-01,,Ann Lee,2026-01-01\n"
  expect audit(Tables { orders, contracts }) == CommandResult { exit_code: 1, stdout: expected }
}

test "with no ceiling, the other reasons apply, and a covered order can be a partner"
    with scenarios {
  orders = """
    PO-1,2026-01-09,Dale Dairy,Canteen,Milk,300.00,Ann Lee,C-1
    PO-2,2026-03-02,Dale Dairy,Canteen,Milk,4900.00,Ann Lee,C-1
    PO-3,2026-03-04,Dale Dairy,Canteen,Milk,900.00,Ann Lee,
    PO-4,2026-05-04,Acme Ltd,Canteen,Milk,200.00,Ann Lee,C-1
    PO-5,2026-07-06,Dale Dairy,Plant,Milk,200.00,Ann Lee,C-1
    PO-6,2029-01-08,Dale Dairy,Canteen,Milk,4900.00,Ann Lee,C-1

    """
  contracts = """
    C-1,Dale Dairy,Canteen,,2026-01-01,,Bea Ortiz,2026-01-10

    """
  expected = """
    Checked 6 orders.
    Groups flagged: 0
    Groups cleared by a delegation or a senior signature: 0
    Recurring patterns set aside: 0
    Leftover groups: 1 (1 needed higher approval)
    Contracts: 1 (0 not honored, 3 orders not covered)

    LEFTOVER 1: 1 order totaling 900.00
      Beside PO-2 of CONTRACT 1: 4,900.00 on 2026-03-02, approved by Ann Lee with authority for 5,000.00.
      Together they total 5,800.00, which is 800.00 more than any of their approvers could approve.
        Order  Date        Amount  Approver  Authority  Supplier    Description
        PO-3   2026-03-04  900.00  Ann Lee    5,000.00  Dale Dairy  Milk
      Authority held that day:
        PO-3: Ann Lee's own limit of 5,000.00 (from 2025-01-01)
      Grouped because:
        Time: at most 2 days from PO-2 (the window is 14 days)
        Project: Canteen, for every order
        Description: each is at least 100% like that of PO-2 (50% is needed)
        Supplier: Dale Dairy, for every order

    CONTRACT 1: 2 orders totaling 9,800.00
      C-1 with Dale Dairy, no ceiling (from 2026-01-01)
      Project: Canteen
      Bea Ortiz signed it on 2026-01-10 with authority for 50,000.00.
      Authority held that day: Bea Ortiz's own limit of 50,000.00 (from 2025-01-01)
      Honored.
      Orders: PO-2, PO-6
      Not covered:
        PO-1: 300.00 on 2026-01-09, before it was signed
        PO-4: 200.00 on 2026-05-04, another supplier
        PO-5: 200.00 on 2026-07-06, another project

    """
  expect audit(Tables { orders, contracts }) == CommandResult { exit_code: 1, stdout: expected }
}

test "a delegation counts for a contract with no ceiling, while it's in force" with scenarios {
  orders = """
    PO-1,2026-03-02,Dale Dairy,Canteen,Milk,4900.00,Ann Lee,C-1
    PO-2,2026-03-03,Dale Dairy,Canteen,Milk,4900.00,Ann Lee,C-1
    PO-3,2026-03-02,Northpump,Canteen,Valves,3000.00,Ann Lee,C-2
    PO-4,2026-03-03,Northpump,Canteen,Valves,3000.00,Ann Lee,C-2

    """
  contracts = """
    C-1,Dale Dairy,,,2026-01-01,,Cy Dunn,2025-12-20
    C-2,Northpump,,,2026-01-01,,Cy Dunn,2025-12-19

    """
  expected = """
    Checked 4 orders.
    Groups flagged: 1
    Groups cleared by a delegation or a senior signature: 0
    Recurring patterns set aside: 0
    Contracts: 2 (1 not honored, 2 orders not covered)

    FLAGGED 1: 2 orders totaling 9,800.00
      That is 4,800.00 more than any of its approvers could approve.
        Order  Date          Amount  Approver  Authority  Supplier    Description
        PO-1   2026-03-02  4,900.00  Ann Lee    5,000.00  Dale Dairy  Milk
        PO-2   2026-03-03  4,900.00  Ann Lee    5,000.00  Dale Dairy  Milk
      Authority held that day:
        PO-1, PO-2: Ann Lee's own limit of 5,000.00 (from 2025-01-01)
      Grouped because:
        Time: 1 day from first to last (the window is 14 days)
        Project: Canteen, for every order
        Description: each is at least 100% like that of PO-1 (50% is needed)
        Supplier: Dale Dairy, for every order

    CONTRACT 1: 0 orders totaling 0.00
      C-1 with Dale Dairy, no ceiling (from 2026-01-01)
      Project: any
      Cy Dunn signed it on 2025-12-20 with authority for 0.00.
      Authority held that day: Cy Dunn had no limit in force
      Not honored.
      Not covered:
        PO-1: 4,900.00 on 2026-03-02, contract not honored
        PO-2: 4,900.00 on 2026-03-03, contract not honored

    CONTRACT 2: 2 orders totaling 6,000.00
      C-2 with Northpump, no ceiling (from 2026-01-01)
      Project: any
      Cy Dunn signed it on 2025-12-19 with authority for 20,000.00.
      Authority held that day: Bea Ortiz's own limit of 50,000.00 (from 2025-01-01), delegated to Cy Dunn up to 20,000.00 (2025-12-15 to 2025-12-19)
      Honored.
      Orders: PO-3, PO-4

    """
  delegations = "Bea Ortiz,Cy Dunn,20000.00,2025-12-15,2025-12-19\n"
  expect audit(Tables { orders, delegations, contracts })
    == CommandResult { exit_code: 1, stdout: expected }
}

test "close contracts with no ceiling aren't honored, and name each other" with scenarios {
  orders = """
    PO-1,2026-03-02,Dale Dairy,Canteen,Milk,1000.00,Ann Lee,C-1
    PO-2,2026-06-01,Dale Dairy,Canteen,Milk,1000.00,Ann Lee,C-3

    """
  contracts = """
    C-1,Dale Dairy,,,2026-02-01,,Bea Ortiz,2026-01-01
    C-2,Dale Foods,Canteen,,2026-02-01,,Bea Ortiz,2026-01-15
    C-3,Dale Dairy,,,2026-02-01,,Bea Ortiz,2026-01-30

    """
  expected = """
    Checked 2 orders.
    Groups flagged: 0
    Groups cleared by a delegation or a senior signature: 0
    Recurring patterns set aside: 0
    Contracts: 3 (2 not honored, 1 order not covered)

    CONTRACT 1: 0 orders totaling 0.00
      C-1 with Dale Dairy, no ceiling (from 2026-02-01)
      Project: any
      Bea Ortiz signed it on 2026-01-01 with authority for 50,000.00.
      Authority held that day: Bea Ortiz's own limit of 50,000.00 (from 2025-01-01)
      Signed close to C-2.
      Not honored.
      Not covered:
        PO-1: 1,000.00 on 2026-03-02, contract not honored

    CONTRACT 2: 0 orders totaling 0.00
      C-2 with Dale Foods, no ceiling (from 2026-02-01)
      Project: Canteen
      Bea Ortiz signed it on 2026-01-15 with authority for 50,000.00.
      Authority held that day: Bea Ortiz's own limit of 50,000.00 (from 2025-01-01)
      Signed close to C-1.
      Not honored.

    CONTRACT 3: 1 order totaling 1,000.00
      C-3 with Dale Dairy, no ceiling (from 2026-02-01)
      Project: any
      Bea Ortiz signed it on 2026-01-30 with authority for 50,000.00.
      Authority held that day: Bea Ortiz's own limit of 50,000.00 (from 2025-01-01)
      Honored.
      Orders: PO-2

    """
  related = "Dale Dairy,Dale Foods,same owner\n"
  expect audit(Tables { orders, related, contracts })
    == CommandResult { exit_code: 1, stdout: expected }
}

test "a contract with no ceiling isn't in the sum of those that have one" with scenarios {
  orders = """
    PO-1,2026-03-02,Dale Dairy,Canteen,Milk,3000.00,Ann Lee,C-1

    """
  contracts = """
    C-3,Dale Dairy,,,2026-02-01,,Bea Ortiz,2026-01-07
    C-2,Dale Dairy,,3000.00,2026-02-01,2026-12-31,Ann Lee,2026-01-06
    C-1,Dale Dairy,,3000.00,2026-02-01,,Ann Lee,2026-01-05

    """
  expected = """
    Checked 1 order.
    Groups flagged: 0
    Groups cleared by a delegation or a senior signature: 0
    Recurring patterns set aside: 0
    Contracts: 3 (3 not honored, 1 order not covered)

    CONTRACT 1: 0 orders totaling 0.00
      C-1 with Dale Dairy, up to 3,000.00 (from 2026-02-01)
      Project: any
      Ann Lee signed it on 2026-01-05 with authority for 5,000.00.
      Authority held that day: Ann Lee's own limit of 5,000.00 (from 2025-01-01)
      With C-2 it totals 6,000.00, which is 1,000.00 more than any of their approvers could approve.
      Not honored.
      Not covered:
        PO-1: 3,000.00 on 2026-03-02, contract not honored

    CONTRACT 2: 0 orders totaling 0.00
      C-2 with Dale Dairy, up to 3,000.00 (2026-02-01 to 2026-12-31)
      Project: any
      Ann Lee signed it on 2026-01-06 with authority for 5,000.00.
      Authority held that day: Ann Lee's own limit of 5,000.00 (from 2025-01-01)
      With C-1 it totals 6,000.00, which is 1,000.00 more than any of their approvers could approve.
      Not honored.

    CONTRACT 3: 0 orders totaling 0.00
      C-3 with Dale Dairy, no ceiling (from 2026-02-01)
      Project: any
      Bea Ortiz signed it on 2026-01-07 with authority for 50,000.00.
      Authority held that day: Bea Ortiz's own limit of 50,000.00 (from 2025-01-01)
      Signed close to C-1, C-2.
      Not honored.

    """
  expect audit(Tables { orders, contracts }) == CommandResult { exit_code: 1, stdout: expected }
}

test "zero is a ceiling, and a contract that has none spoils no other" with scenarios {
  orders = """
    PO-1,2026-03-02,Dale Dairy,Canteen,Milk,0.01,Ann Lee,C-1
    PO-2,2026-03-02,Northpump,Canteen,Valves,4000.00,Ann Lee,C-2

    """
  contracts = """
    C-1,Dale Dairy,,0.00,2026-02-01,,Bea Ortiz,2026-01-05
    C-2,Northpump,,4000.00,2026-02-01,,Ann Lee,2026-01-05
    C-3,Northpump,,,2026-02-01,,Ann Lee,2026-01-05

    """
  expected = """
    Checked 2 orders.
    Groups flagged: 0
    Groups cleared by a delegation or a senior signature: 0
    Recurring patterns set aside: 0
    Contracts: 3 (1 not honored, 1 order not covered)

    CONTRACT 1: 0 orders totaling 0.00
      C-1 with Dale Dairy, up to 0.00 (from 2026-02-01)
      Project: any
      Bea Ortiz signed it on 2026-01-05 with authority for 50,000.00.
      Authority held that day: Bea Ortiz's own limit of 50,000.00 (from 2025-01-01)
      Honored, with 0.00 left.
      Not covered:
        PO-1: 0.01 on 2026-03-02, over the ceiling

    CONTRACT 2: 0 orders totaling 0.00
      C-3 with Northpump, no ceiling (from 2026-02-01)
      Project: any
      Ann Lee signed it on 2026-01-05 with authority for 5,000.00.
      Authority held that day: Ann Lee's own limit of 5,000.00 (from 2025-01-01)
      Signed close to C-2.
      Not honored.

    CONTRACT 3: 1 order totaling 4,000.00
      C-2 with Northpump, up to 4,000.00 (from 2026-02-01)
      Project: any
      Ann Lee signed it on 2026-01-05 with authority for 5,000.00.
      Authority held that day: Ann Lee's own limit of 5,000.00 (from 2025-01-01)
      Honored, with 0.00 left.
      Orders: PO-2

    """
  expect audit(Tables { orders, contracts }) == CommandResult { exit_code: 1, stdout: expected }
}

test "a contract with no ceiling and no end is exact at the extremes" with scenarios {
  orders = "1,0001-01-01,Acme,P,Desks,0.01,Ann Lee,C1\n"
    + "2,9999-12-31,Acme,P,Desks,92233720368547758.06,Ann Lee,C1\n"
  limits = "Bea Ortiz,92233720368547758.07,0001-01-01,\n"
  contracts = "C1,Acme,,,0001-01-01,,Bea Ortiz,0001-01-01\n"
  run = audit(Tables { orders, limits, contracts }, "--window 9223372036854775807")
  expect run.exit_code == 0
  expect run.stdout.contains("\nCONTRACT 1: 2 orders totaling 92,233,720,368,547,758.07\n")
}
