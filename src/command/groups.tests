// Flagged and cleared groups, as the command reports them.
import server/scenarios { CommandResult }
import ./tables { Tables, audit, split }

test "a flagged group shows its orders, the authority held and the reasons" with scenarios {
  expected = """
    Checked 2 orders.
    Groups flagged: 1
    Groups cleared by a delegation or a senior signature: 0
    Recurring patterns set aside: 0

    FLAGGED 1: 2 orders totaling 9,800.01
      That is 1,800.01 more than any of its approvers could approve.
        Order  Date          Amount  Approver  Authority  Supplier  Description
        1      2026-03-02  4,900.00  Ann Lee    5,000.00  Acme      Laptops
        2      2026-03-05  4,900.01  Cy Dunn    8,000.00  Apex      Laptop docks
      Authority held that day:
        1: Ann Lee's own limit of 5,000.00 (from 2026-01-01)
        2: Bea Ortiz's own limit of 8,000.00 (from 2025-06-01), delegated to Cy Dunn up to 50,000.00 (2026-03-01 to 2026-03-31)
      Grouped because:
        Time: 3 days from first to last (the window is 14 days)
        Project: Refit, for every order
        Description: each is at least 66% like that of 1 (50% is needed)
        Supplier: Acme is related to Apex (same owner)

    """
  expect audit(split) == CommandResult { exit_code: 1, stdout: expected }
}

test "a group that a delegation clears is listed, and isn't a finding" with scenarios {
  orders = "1,2026-03-02,Acme,P,Desks,4000,Cy Dunn\n2,2026-03-03,Acme,P,Desks,4000,Cy Dunn\n"
  run = audit(Tables { ..split, orders })
  expect run.exit_code == 0
  expect run.stdout.contains(
    "CLEARED 1: 2 orders totaling 8,000.00\n  Cy Dunn approved 1 on 2026-03-02 with authority for 8,000.00.\n"
  )
}

test "blanks and unknown approvers are explained, and no cell can forge a line" with scenarios {
  orders = "1,2026-03-02,Acme,,,1,\"Z\nFLAGGED 9\u{1b}\"\n2,2026-03-02,Acme,,,1,Zed\n"
  text = audit(Tables { orders }).stdout
  expect text.contains("2: Zed had no limit in force\n")
  expect text.contains("Time: the same day") and text.contains("Project: none given")
  expect text.contains("Description: none says what was bought")
  expect not text.contains("\nFLAGGED 9") and not text.contains("\u{1b}")
}

test "the extremes of dates, amounts and the window are handled" with scenarios {
  orders = "1,0001-01-01,Acme,P,Desks,0,Ann Lee\n"
    + "2,9999-12-31,Acme,P,Desks,92233720368547758.07,Ann Lee\n"
  run = audit(Tables { orders }, "--window 9223372036854775807")
  expect run.exit_code == 1
  expect run.stdout.contains("2 orders totaling 92,233,720,368,547,758.07\n")
}
