// Flagged and cleared groups, as the command reports them.
import server/scenarios { CommandResult }
import ./tables { Tables, audit, split, usual_limits }

test "a flagged group shows its orders, the authority held and the reasons" with scenarios {
  expected = """
    Checked 2 orders.
    Groups flagged: 1
    Groups cleared by a delegation or a senior signature: 0
    Recurring patterns set aside: 0

    FLAGGED 1: 2 orders totaling 9,800.01
      That is 1,800.01 more than any of its approvers could approve.
        Order  Date          Amount  Approver  Authority  Supplier  Description
        1      2026-03-02  4,900.00  Ann Lee    5,000.00  Acme      Laptops
        2      2026-03-05  4,900.01  Cy Dunn    8,000.00  Apex      Laptop docks
      Authority held that day:
        1: Ann Lee's own limit of 5,000.00 (from 2026-01-01)
        2: Bea Ortiz's own limit of 8,000.00 (from 2025-06-01), delegated to Cy Dunn up to 50,000.00 (2026-03-01 to 2026-03-31)
      Grouped because:
        Time: 3 days from first to last (the window is 14 days)
        Project: Refit, for every order
        Description: each is at least 66% like that of 1 (50% is needed)
        Supplier: Acme is related to Apex (same owner)

    """
  expect audit(split) == CommandResult { exit_code: 1, stdout: expected }
}

test "a group that a delegation clears is listed, and isn't a finding" with scenarios {
  orders = "1,2026-03-02,Acme,P,Desks,4000,Cy Dunn\n2,2026-03-03,Acme,P,Desks,4000,Cy Dunn\n"
  run = audit(Tables { ..split, orders })
  expect run.exit_code == 0
  expect run.stdout.contains(
    "CLEARED 1: 2 orders totaling 8,000.00\n  Cy Dunn approved 1 on 2026-03-02 with authority for 8,000.00.\n"
  )
}

test "authority that's delegated again shrinks when the first delegation ends" with scenarios {
  orders = """
    PO-01,2026-03-02,Acme Ltd,Refit,Laptops,6000.00,Cy Dunn
    PO-02,2026-03-03,Acme Ltd,Refit,Laptops,6000.00,Cy Dunn
    PO-03,2026-03-30,Acme Ltd,Refit,Desks,6000.00,Cy Dunn
    PO-04,2026-03-31,Acme Ltd,Refit,Desks,6000.01,Cy Dunn
    PO-05,2026-04-01,Acme Ltd,Refit,Pumps,3000.00,Cy Dunn
    PO-06,2026-04-02,Acme Ltd,Refit,Pumps,3000.00,Cy Dunn

    """
  delegations = """
    Ann Lee,Cy Dunn,,2026-03-01,2026-04-30
    Bea Ortiz,Ann Lee,12000.00,2026-03-01,2026-03-31

    """
  expected = """
    Checked 6 orders.
    Groups flagged: 2
    Groups cleared by a delegation or a senior signature: 1
    Recurring patterns set aside: 0

    FLAGGED 1: 2 orders totaling 12,000.01
      That is 0.01 more than any of its approvers could approve.
        Order  Date          Amount  Approver  Authority  Supplier  Description
        PO-03  2026-03-30  6,000.00  Cy Dunn   12,000.00  Acme Ltd  Desks
        PO-04  2026-03-31  6,000.01  Cy Dunn   12,000.00  Acme Ltd  Desks
      Authority held that day:
        PO-03, PO-04: Bea Ortiz's own limit of 50,000.00 (from 2025-01-01), delegated to Ann Lee up to 12,000.00 (2026-03-01 to 2026-03-31), delegated to Cy Dunn in full (2026-03-01 to 2026-04-30)
      Grouped because:
        Time: 1 day from first to last (the window is 14 days)
        Project: Refit, for every order
        Description: each is at least 100% like that of PO-03 (50% is needed)
        Supplier: Acme Ltd, for every order

    FLAGGED 2: 2 orders totaling 6,000.00
      That is 1,000.00 more than any of its approvers could approve.
        Order  Date          Amount  Approver  Authority  Supplier  Description
        PO-05  2026-04-01  3,000.00  Cy Dunn    5,000.00  Acme Ltd  Pumps
        PO-06  2026-04-02  3,000.00  Cy Dunn    5,000.00  Acme Ltd  Pumps
      Authority held that day:
        PO-05, PO-06: Ann Lee's own limit of 5,000.00 (from 2025-01-01), delegated to Cy Dunn in full (2026-03-01 to 2026-04-30)
      Grouped because:
        Time: 1 day from first to last (the window is 14 days)
        Project: Refit, for every order
        Description: each is at least 100% like that of PO-05 (50% is needed)
        Supplier: Acme Ltd, for every order

    CLEARED 1: 2 orders totaling 12,000.00
      Cy Dunn approved PO-01 on 2026-03-02 with authority for 12,000.00.
        Order  Date          Amount  Approver  Authority  Supplier  Description
        PO-01  2026-03-02  6,000.00  Cy Dunn   12,000.00  Acme Ltd  Laptops
        PO-02  2026-03-03  6,000.00  Cy Dunn   12,000.00  Acme Ltd  Laptops
      Authority held that day:
        PO-01, PO-02: Bea Ortiz's own limit of 50,000.00 (from 2025-01-01), delegated to Ann Lee up to 12,000.00 (2026-03-01 to 2026-03-31), delegated to Cy Dunn in full (2026-03-01 to 2026-04-30)
      Grouped because:
        Time: 1 day from first to last (the window is 14 days)
        Project: Refit, for every order
        Description: each is at least 100% like that of PO-01 (50% is needed)
        Supplier: Acme Ltd, for every order

    """
  expect audit(Tables { orders, delegations }) == CommandResult { exit_code: 1, stdout: expected }
}

test "a short, lower limit applies while it lasts, and then the older one again" with scenarios {
  orders = """
    PO-01,2026-01-12,Acme Ltd,Refit,Laptops,900.00,Ann Lee
    PO-02,2026-01-13,Acme Ltd,Refit,Laptops,900.00,Ann Lee
    PO-03,2026-02-27,Acme Ltd,Refit,Laptops,900.00,Ann Lee
    PO-04,2026-02-28,Acme Ltd,Refit,Laptops,900.00,Ann Lee
    PO-05,2026-03-01,Acme Ltd,Refit,Desks,900.00,Ann Lee
    PO-06,2026-03-02,Acme Ltd,Refit,Desks,900.00,Ann Lee

    """
  limits = usual_limits + "Ann Lee,1000.00,2026-02-01,2026-02-28\n"
  expected = """
    Checked 6 orders.
    Groups flagged: 1
    Groups cleared by a delegation or a senior signature: 0
    Recurring patterns set aside: 0

    FLAGGED 1: 2 orders totaling 1,800.00
      That is 800.00 more than any of its approvers could approve.
        Order  Date        Amount  Approver  Authority  Supplier  Description
        PO-03  2026-02-27  900.00  Ann Lee    1,000.00  Acme Ltd  Laptops
        PO-04  2026-02-28  900.00  Ann Lee    1,000.00  Acme Ltd  Laptops
      Authority held that day:
        PO-03, PO-04: Ann Lee's own limit of 1,000.00 (from 2026-02-01)
      Grouped because:
        Time: 1 day from first to last (the window is 14 days)
        Project: Refit, for every order
        Description: each is at least 100% like that of PO-03 (50% is needed)
        Supplier: Acme Ltd, for every order

    """
  expect audit(Tables { orders, limits }) == CommandResult { exit_code: 1, stdout: expected }
}

test "a group may have no project, unlike words, and suppliers that are related through another"
    with scenarios {
  orders = """
    PO-01,2026-03-02,Acme Ltd,,Servers,4900.00,Ann Lee
    PO-02,2026-03-16,Corr & Sons,-,Installation,4800.00,Ann Lee
    PO-03,2026-03-03,Acme Ltd,Refit,Servers,4700.00,Ann Lee
    PO-04,2026-03-04,Dale Dairy,,Servers,4600.00,Ann Lee

    """
  related = """
    Acme Ltd,Bolt Supply,same owner
    Corr & Sons,Bolt Supply,same owner

    """
  expected = """
    Checked 4 orders.
    Groups flagged: 1
    Groups cleared by a delegation or a senior signature: 0
    Recurring patterns set aside: 0

    FLAGGED 1: 2 orders totaling 9,700.00
      That is 4,700.00 more than any of its approvers could approve.
        Order  Date          Amount  Approver  Authority  Supplier     Description
        PO-01  2026-03-02  4,900.00  Ann Lee    5,000.00  Acme Ltd     Servers
        PO-02  2026-03-16  4,800.00  Ann Lee    5,000.00  Corr & Sons  Installation
      Authority held that day:
        PO-01, PO-02: Ann Lee's own limit of 5,000.00 (from 2025-01-01)
      Grouped because:
        Time: 14 days from first to last (the window is 14 days)
        Project: none given, for every order
        Description: each is at least 0% like that of PO-01 (0% is needed)
        Supplier: Acme Ltd is related to Bolt Supply (same owner); Corr & Sons is related to Bolt Supply (same owner)

    """
  expect audit(Tables { orders, related }, "--similarity 0")
    == CommandResult { exit_code: 1, stdout: expected }
}

test "blanks and unknown approvers are explained, and no cell can forge a line" with scenarios {
  orders = "1,2026-03-02,Acme,,,1,\"Z\nFLAGGED 9\u{1b}\"\n2,2026-03-02,Acme,,,1,Zed\n"
  text = audit(Tables { orders }).stdout
  expect text.contains("2: Zed had no limit in force\n")
  expect text.contains("Time: the same day") and text.contains("Project: none given")
  expect text.contains("Description: none says what was bought")
  expect not text.contains("\nFLAGGED 9") and not text.contains("\u{1b}")
}

test "the extremes of dates, amounts and the window are handled" with scenarios {
  orders = "1,0001-01-01,Acme,P,Desks,0,Ann Lee\n"
    + "2,9999-12-31,Acme,P,Desks,92233720368547758.07,Ann Lee\n"
  run = audit(Tables { orders }, "--window 9223372036854775807")
  expect run.exit_code == 1
  expect run.stdout.contains("2 orders totaling 92,233,720,368,547,758.07\n")
}
