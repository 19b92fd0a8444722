// Contracts that have a ceiling and an end, as the command reports them.
import server/scenarios { CommandResult, run_command }
import ./tables { Tables, audit, usual_limits, with_tables }

test "covered orders aren't a split" with scenarios {
  orders = """
    P1,2026-03-02,Dale Dairy,Canteen,Milk,2600.00,Ann Lee,C1
    P2,2026-03-03,DALE DAIRY,Canteen,Milk,2600.00,Ann Lee,c1
    P3,2026-03-09,Dale Dairy,Canteen,Milk,2600.00,Ann Lee,C1
    P4,2026-03-10,Dale Dairy,Nursery,Milk,2600.00,Ann Lee,C1

    """
  contracts = """
    C1,Dale Dairy,,10400.00,2026-03-02,2026-03-10,Bea Ortiz,2026-03-02

    """
  expected = """
    Checked 4 orders.
    Groups flagged: 0
    Groups cleared by a delegation or a senior signature: 0
    Recurring patterns set aside: 0
    Contracts: 1 (0 not honored, 0 orders not covered)

    CONTRACT 1: 4 orders totaling 10,400.00
      C1 with Dale Dairy, up to 10,400.00 (2026-03-02 to 2026-03-10)
      Project: any
      Bea Ortiz signed it on 2026-03-02 with authority for 50,000.00.
      Authority held that day: Bea Ortiz's own limit of 50,000.00 (from 2025-01-01)
      Honored, with 0.00 left.
      Orders: P1, P2, P3, P4

    """
  expect audit(Tables { orders, contracts }) == CommandResult { stdout: expected }
}

test "without --contracts, the contract column changes nothing" with scenarios {
  orders = """
    P1,2026-03-02,Dale Dairy,Canteen,Milk,2600.00,Ann Lee,C1
    P2,2026-03-03,DALE DAIRY,Canteen,Milk,2600.00,Ann Lee,c1
    P3,2026-03-09,Dale Dairy,Canteen,Milk,2600.00,Ann Lee,C1
    P4,2026-03-10,Dale Dairy,Nursery,Milk,2600.00,Ann Lee,C1

    """
  expected = """
    Checked 4 orders.
    Groups flagged: 1
    Groups cleared by a delegation or a senior signature: 0
    Recurring patterns set aside: 0

    FLAGGED 1: 3 orders totaling 7,800.00
      That is 2,800.00 more than any of its approvers could approve.
        Order  Date          Amount  Approver  Authority  Supplier    Description
        P1     2026-03-02  2,600.00  Ann Lee    5,000.00  Dale Dairy  Milk
        P2     2026-03-03  2,600.00  Ann Lee    5,000.00  DALE DAIRY  Milk
        P3     2026-03-09  2,600.00  Ann Lee    5,000.00  Dale Dairy  Milk
      Authority held that day:
        P1, P2, P3: Ann Lee's own limit of 5,000.00 (from 2025-01-01)
      Grouped because:
        Time: 7 days from first to last (the window is 14 days)
        Project: Canteen, for every order
        Description: each is at least 100% like that of P1 (50% is needed)
        Supplier: Dale Dairy, for every order

    """
  with_tables(Tables { orders, contracts: "" }, () => {
    expect run_command("orders.csv --limits limits.csv")
      == CommandResult { exit_code: 1, stdout: expected }
  })
}

test "an empty table of contracts is still counted" with scenarios {
  run = audit(Tables { contracts: "" })
  expect run.exit_code == 0
  expect run.stdout.ends_with("aside: 0\nContracts: 0 (0 not honored, 0 orders not covered)\n")
}

test "orders that aren't covered are named, and audited like any others" with scenarios {
  orders = """
    P1,2026-01-15,Acme,Refit,Laptops,700.00,Ann Lee,C1
    P2,2026-02-09,Acme,Refit,Laptops,800.00,Ann Lee,C1
    P3,2026-04-01,Apex,Refit,Laptops,4900.00,Ann Lee,C1
    P4,2026-04-02,Acme,Refit,Laptops,1000.00,Bea Ortiz,C1
    P5,2026-04-03,Acme,Refit,Laptops,4800.00,Ann Lee,
    P6,2026-07-01,Acme,Plant,Laptops,900.00,Ann Lee,C1

    """
  contracts = """
    C1,Acme,Refit,30000.00,2026-02-01,2026-06-30,Bea Ortiz,2026-02-10

    """
  expected = """
    Checked 6 orders.
    Groups flagged: 1
    Groups cleared by a delegation or a senior signature: 0
    Recurring patterns set aside: 0
    Contracts: 1 (0 not honored, 4 orders not covered)

    FLAGGED 1: 2 orders totaling 9,700.00
      That is 4,700.00 more than any of its approvers could approve.
        Order  Date          Amount  Approver  Authority  Supplier  Description
        P3     2026-04-01  4,900.00  Ann Lee    5,000.00  Apex      Laptops
        P5     2026-04-03  4,800.00  Ann Lee    5,000.00  Acme      Laptops
      Authority held that day:
        P3, P5: Ann Lee's own limit of 5,000.00 (from 2025-01-01)
      Grouped because:
        Time: 2 days from first to last (the window is 14 days)
        Project: Refit, for every order
        Description: each is at least 100% like that of P3 (50% is needed)
        Supplier: Acme is related to Apex (same owner)

    CONTRACT 1: 1 order totaling 1,000.00
      C1 with Acme, up to 30,000.00 (2026-02-01 to 2026-06-30)
      Project: Refit
      Bea Ortiz signed it on 2026-02-10 with authority for 50,000.00.
      Authority held that day: Bea Ortiz's own limit of 50,000.00 (from 2025-01-01)
      Honored, with 29,000.00 left.
      Orders: P4
      Not covered:
        P1: 700.00 on 2026-01-15, outside its period
        P2: 800.00 on 2026-02-09, before it was signed
        P3: 4,900.00 on 2026-04-01, another supplier
        P6: 900.00 on 2026-07-01, another project

    """
  related = "Acme,Apex,same owner\n"
  expect audit(Tables { orders, related, contracts })
    == CommandResult { exit_code: 1, stdout: expected }
}

test "an order over the ceiling is a leftover beside a covered one" with scenarios {
  orders = """
    P3,2026-03-03,Acme,Refit,Laptops,4900.00,Ann Lee,C1
    P1,2026-03-02,Acme,Refit,Laptops,4900.00,Ann Lee,C1
    P2,2026-03-03,Acme,Refit,Laptops,4900.00,Ann Lee,C1
    P4,2026-03-05,Acme,Refit,Laptops,150.00,Ann Lee,C1

    """
  contracts = """
    C1,Acme,Refit,10000.00,2026-01-01,2026-12-31,Bea Ortiz,2026-01-01

    """
  expected = """
    Checked 4 orders.
    Groups flagged: 0
    Groups cleared by a delegation or a senior signature: 0
    Recurring patterns set aside: 0
    Leftover groups: 1 (1 needed higher approval)
    Contracts: 1 (0 not honored, 1 order not covered)

    LEFTOVER 1: 1 order totaling 4,900.00
      Beside P2 of CONTRACT 1: 4,900.00 on 2026-03-03, approved by Ann Lee with authority for 5,000.00.
      Together they total 9,800.00, which is 4,800.00 more than any of their approvers could approve.
        Order  Date          Amount  Approver  Authority  Supplier  Description
        P3     2026-03-03  4,900.00  Ann Lee    5,000.00  Acme      Laptops
      Authority held that day:
        P3: Ann Lee's own limit of 5,000.00 (from 2025-01-01)
      Grouped because:
        Time: the same day (the window is 14 days)
        Project: Refit, for every order
        Description: each is at least 100% like that of P2 (50% is needed)
        Supplier: Acme, for every order

    CONTRACT 1: 3 orders totaling 9,950.00
      C1 with Acme, up to 10,000.00 (2026-01-01 to 2026-12-31)
      Project: Refit
      Bea Ortiz signed it on 2026-01-01 with authority for 50,000.00.
      Authority held that day: Bea Ortiz's own limit of 50,000.00 (from 2025-01-01)
      Honored, with 50.00 left.
      Orders: P1, P2, P4
      Not covered:
        P3: 4,900.00 on 2026-03-03, over the ceiling

    """
  expect audit(Tables { orders, contracts }) == CommandResult { exit_code: 1, stdout: expected }
}

test "a contract that isn't honored is listed first, and is a finding" with scenarios {
  signed = "C1,Acme,,5000,2026-01-01,2026-12-31,Ann Lee,2026-01-01\n"
  expect audit(Tables { contracts: signed }).exit_code == 0

  unsigned = "C2,Bolt,,5000.01,2026-01-01,2026-12-31,Ann Lee,2026-01-01\n"
  run = audit(Tables { contracts: signed + unsigned })
  expect run.exit_code == 1 and run.stdout.contains("\nContracts: 2 (1 not honored")
  (first, some(second)) = run.stdout.cut_text("CONTRACT 2") else panic("there's no second section")
  expect first.contains("\n  C2 with Bolt, up to 5,000.01 ")
    and first.ends_with("  Not honored.\n\n")
  expect second.contains("\n  C1 with Acme, up to 5,000.00 ") and second.contains("\n  Honored")
}

test "a delegation counts for a contract, up to what its giver had" with scenarios {
  orders = """
    P1,2026-03-02,Acme,Refit,Laptops,12000.00,Ann Lee,C1
    P2,2026-03-03,Acme,Refit,Laptops,4900.00,Ann Lee,C1
    P3,2026-05-04,Bolt,Refit,Desks,4900.00,Ann Lee,C2
    P4,2026-05-05,Bolt,Refit,Desks,4900.00,Ann Lee,C2

    """
  contracts = """
    C1,Acme,Refit,50000.00,2026-01-01,2026-12-31,Cy Dunn,2026-01-09
    C2,Bolt,Refit,50000.01,2026-01-01,2026-12-31,Cy Dunn,2026-01-09

    """
  expected = """
    Checked 4 orders.
    Groups flagged: 1
    Groups cleared by a delegation or a senior signature: 0
    Recurring patterns set aside: 0
    Contracts: 2 (1 not honored, 2 orders not covered)

    FLAGGED 1: 2 orders totaling 9,800.00
      That is 4,800.00 more than any of its approvers could approve.
        Order  Date          Amount  Approver  Authority  Supplier  Description
        P3     2026-05-04  4,900.00  Ann Lee    5,000.00  Bolt      Desks
        P4     2026-05-05  4,900.00  Ann Lee    5,000.00  Bolt      Desks
      Authority held that day:
        P3, P4: Ann Lee's own limit of 5,000.00 (from 2025-01-01)
      Grouped because:
        Time: 1 day from first to last (the window is 14 days)
        Project: Refit, for every order
        Description: each is at least 100% like that of P3 (50% is needed)
        Supplier: Bolt, for every order

    CONTRACT 1: 0 orders totaling 0.00
      C2 with Bolt, up to 50,000.01 (2026-01-01 to 2026-12-31)
      Project: Refit
      Cy Dunn signed it on 2026-01-09 with authority for 50,000.00.
      Authority held that day: Bea Ortiz's own limit of 50,000.00 (from 2025-01-01), delegated to Cy Dunn up to 80,000.00 (2026-01-05 to 2026-01-09)
      Not honored.
      Not covered:
        P3: 4,900.00 on 2026-05-04, contract not honored
        P4: 4,900.00 on 2026-05-05, contract not honored

    CONTRACT 2: 2 orders totaling 16,900.00
      C1 with Acme, up to 50,000.00 (2026-01-01 to 2026-12-31)
      Project: Refit
      Cy Dunn signed it on 2026-01-09 with authority for 50,000.00.
      Authority held that day: Bea Ortiz's own limit of 50,000.00 (from 2025-01-01), delegated to Cy Dunn up to 80,000.00 (2026-01-05 to 2026-01-09)
      Honored, with 33,100.00 left.
      Orders: P1, P2

    """
  limits = usual_limits + "Cy Dunn,5000.00,2025-01-01,\n"
  delegations = "Bea Ortiz,Cy Dunn,80000.00,2026-01-05,2026-01-09\n"
  expect audit(Tables { orders, limits, delegations, contracts })
    == CommandResult { exit_code: 1, stdout: expected }
}

test "contracts that are themselves a split aren't honored" with scenarios {
  orders = """
    P1,2026-04-01,Acme,Refit,Laptops,4900.00,Ann Lee,C1
    P2,2026-04-01,Apex,Refit,Laptops,4900.00,Cy Dunn,C2

    """
  contracts = """
    C1,Acme,Refit,4900.00,2026-01-01,2026-12-31,Ann Lee,2026-03-01
    C2,Apex,,4900.00,2026-01-01,2026-12-31,Cy Dunn,2026-03-15
    C3,Acme,Refit,4900.00,2026-01-01,2026-12-31,Ann Lee,2026-03-30

    """
  expected = """
    Checked 2 orders.
    Groups flagged: 1
    Groups cleared by a delegation or a senior signature: 0
    Recurring patterns set aside: 0
    Contracts: 3 (2 not honored, 2 orders not covered)

    FLAGGED 1: 2 orders totaling 9,800.00
      That is 4,800.00 more than any of its approvers could approve.
        Order  Date          Amount  Approver  Authority  Supplier  Description
        P1     2026-04-01  4,900.00  Ann Lee    5,000.00  Acme      Laptops
        P2     2026-04-01  4,900.00  Cy Dunn    5,000.00  Apex      Laptops
      Authority held that day:
        P1: Ann Lee's own limit of 5,000.00 (from 2025-01-01)
        P2: Cy Dunn's own limit of 5,000.00 (from 2025-01-01)
      Grouped because:
        Time: the same day (the window is 14 days)
        Project: Refit, for every order
        Description: each is at least 100% like that of P1 (50% is needed)
        Supplier: Acme is related to Apex (same owner)

    CONTRACT 1: 0 orders totaling 0.00
      C1 with Acme, up to 4,900.00 (2026-01-01 to 2026-12-31)
      Project: Refit
      Ann Lee signed it on 2026-03-01 with authority for 5,000.00.
      Authority held that day: Ann Lee's own limit of 5,000.00 (from 2025-01-01)
      With C2 it totals 9,800.00, which is 4,800.00 more than any of their approvers could approve.
      Not honored.
      Not covered:
        P1: 4,900.00 on 2026-04-01, contract not honored

    CONTRACT 2: 0 orders totaling 0.00
      C2 with Apex, up to 4,900.00 (2026-01-01 to 2026-12-31)
      Project: any
      Cy Dunn signed it on 2026-03-15 with authority for 5,000.00.
      Authority held that day: Cy Dunn's own limit of 5,000.00 (from 2025-01-01)
      With C1 it totals 9,800.00, which is 4,800.00 more than any of their approvers could approve.
      Not honored.
      Not covered:
        P2: 4,900.00 on 2026-04-01, contract not honored

    CONTRACT 3: 0 orders totaling 0.00
      C3 with Acme, up to 4,900.00 (2026-01-01 to 2026-12-31)
      Project: Refit
      Ann Lee signed it on 2026-03-30 with authority for 5,000.00.
      Authority held that day: Ann Lee's own limit of 5,000.00 (from 2025-01-01)
      Honored, with 4,900.00 left.

    """
  limits = usual_limits + "Cy Dunn,5000.00,2025-01-01,\n"
  related = "Acme,Apex,same owner\n"
  expect audit(Tables { orders, limits, related, contracts })
    == CommandResult { exit_code: 1, stdout: expected }
}

test "contracts follow the patterns, and a senior's signature answers for their sum"
    with scenarios {
  orders = """
    R1,2026-01-05,Bright,Site,Cleaning,2800.00,Ann Lee,
    R2,2026-02-02,Bright,Site,Cleaning,2800.00,Ann Lee,
    R3,2026-03-02,Bright,Site,Cleaning,2800.00,Ann Lee,
    R4,2026-03-30,Bright,Site,Cleaning,2800.00,Ann Lee,
    P1,2026-03-02,Acme,Refit,Laptops,3000.00,Ann Lee,C2
    P2,2026-03-02,Acme,Refit,Laptops,4900.00,Ann Lee,C1

    """
  contracts = """
    C2,Acme,Refit,3000.00,2026-01-01,2026-12-31,Ann Lee,2026-01-06
    C1,Acme,Refit,40000.00,2026-01-01,2026-12-31,Bea Ortiz,2026-01-02
    C3,Acme,Plant,45000.00,2026-01-01,2026-12-31,Bea Ortiz,2026-01-02

    """
  expected = """
    Checked 6 orders.
    Groups flagged: 0
    Groups cleared by a delegation or a senior signature: 0
    Recurring patterns set aside: 1
    Contracts: 3 (0 not honored, 0 orders not covered)

    RECURRING 1: 4 orders totaling 11,200.00
      About every 28 days from 2026-01-05 to 2026-03-30
      Like R1: Cleaning, from Bright, for 2,800.00
      Project: Site
      Orders: R1, R2, R3, R4

    CONTRACT 1: 1 order totaling 4,900.00
      C1 with Acme, up to 40,000.00 (2026-01-01 to 2026-12-31)
      Project: Refit
      Bea Ortiz signed it on 2026-01-02 with authority for 50,000.00.
      Authority held that day: Bea Ortiz's own limit of 50,000.00 (from 2025-01-01)
      With C2 it totals 43,000.00, which one of their approvers could approve.
      Honored, with 35,100.00 left.
      Orders: P2

    CONTRACT 2: 1 order totaling 3,000.00
      C2 with Acme, up to 3,000.00 (2026-01-01 to 2026-12-31)
      Project: Refit
      Ann Lee signed it on 2026-01-06 with authority for 5,000.00.
      Authority held that day: Ann Lee's own limit of 5,000.00 (from 2025-01-01)
      With C1 it totals 43,000.00, which one of their approvers could approve.
      Honored, with 0.00 left.
      Orders: P1

    CONTRACT 3: 0 orders totaling 0.00
      C3 with Acme, up to 45,000.00 (2026-01-01 to 2026-12-31)
      Project: Plant
      Bea Ortiz signed it on 2026-01-02 with authority for 50,000.00.
      Authority held that day: Bea Ortiz's own limit of 50,000.00 (from 2025-01-01)
      Honored, with 45,000.00 left.

    """
  expect audit(Tables { orders, contracts }) == CommandResult { stdout: expected }
}

test "contracts are exact at the extremes, and no cell of theirs can forge a line" with scenarios {
  orders = "1,9999-12-31,Acme,P,Desks,92233720368547758.07,Ann Lee,C1\n"
  contracts = "C1,Acme,,0.01,0001-01-01,9999-12-31,Bea Ortiz,9999-12-31\n"
    + "\"C\nCONTRACT 9\",Acme,P,92233720368547758.06,0001-01-01,0001-01-01,Bea Ortiz,0001-01-01\n"
  tables = Tables { orders, contracts }
  expect audit(tables).stdout.contains(" on 9999-12-31, over the ceiling\n")
  run = audit(tables, "--window 9223372036854775807")
  expect run.exit_code == 1 and not run.stdout.contains("\nCONTRACT 9")
  expect run.stdout.contains("With C1 it totals 92,233,720,368,547,758.07, which is")
}
