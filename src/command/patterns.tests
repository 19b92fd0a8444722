// Recurring patterns, as the command reports them.
import server/scenarios { CommandResult }
import ./tables { Tables, audit }

test "a recurring pattern is listed, and isn't a finding" with scenarios {
  rows = ["01-05", "01-19", "02-02", "02-16", "03-02"].map(
    date => "C{date},2026-{date},Acme,Site,Cleaning,4000,Ann Lee\n"
  )
  expected = """
    Checked 5 orders.
    Groups flagged: 0
    Groups cleared by a delegation or a senior signature: 0
    Recurring patterns set aside: 1

    RECURRING 1: 5 orders totaling 20,000.00
      About every 14 days from 2026-01-05 to 2026-03-02
      Like C01-05: Cleaning, from Acme, for 4,000.00
      Project: Site
      Orders: C01-05, C01-19, C02-02, C02-16, C03-02

    """
  expect audit(Tables { orders: rows.join("") }) == CommandResult { stdout: expected }
}

test "a standing order that speeds up is two patterns, and a split in it is flagged"
    with scenarios {
  orders = """
    PO-01,2026-01-05,Acme Ltd,Site,Cleaning,3000.00,Ann Lee
    PO-02,2026-01-19,Acme Ltd,Site,Cleaning,3000.00,Ann Lee
    PO-03,2026-02-02,Acme Ltd,Site,Cleaning,3000.00,Ann Lee
    PO-04,2026-02-16,Acme Ltd,Site,Cleaning,3000.00,Ann Lee
    PO-05,2026-03-16,Acme Ltd,Site,Cleaning,3000.00,Ann Lee
    PO-06,2026-03-30,Acme Ltd,Site,Cleaning,3000.00,Ann Lee
    PO-07,2026-04-13,Acme Ltd,Site,Cleaning,3000.00,Ann Lee
    PO-08,2026-04-27,Acme Ltd,Site,Cleaning,3000.00,Ann Lee
    PO-09,2026-05-11,Acme Ltd,Site,Cleaning,3000.00,Ann Lee
    PO-10,2026-05-25,Acme Ltd,Site,Cleaning,3000.00,Ann Lee
    PO-11,2026-06-08,Acme Ltd,Site,Cleaning,3000.00,Ann Lee
    PO-12,2026-06-22,Acme Ltd,Site,Cleaning,3000.00,Ann Lee
    PO-13,2026-07-02,Acme Ltd,Site,Cleaning,3000.00,Ann Lee
    PO-14,2026-07-09,Acme Ltd,Site,Cleaning,3000.00,Ann Lee
    PO-15,2026-07-16,Acme Ltd,Site,Cleaning,3000.00,Ann Lee
    PO-16,2026-07-23,Acme Ltd,Site,Cleaning,3000.00,Ann Lee
    PO-17,2026-07-30,Acme Ltd,Site,Cleaning,3000.00,Ann Lee
    PO-18,2026-08-06,Acme Ltd,Site,Cleaning,3000.00,Ann Lee
    PO-19,2026-08-13,Acme Ltd,Site,Cleaning,3000.00,Ann Lee
    PO-20,2026-08-20,Acme Ltd,Site,Cleaning,3000.00,Ann Lee
    PO-21,2026-08-27,Acme Ltd,Site,Cleaning,3000.00,Ann Lee
    PO-22,2026-09-03,Acme Ltd,Site,Cleaning,3000.00,Ann Lee
    PO-23,2026-09-10,Acme Ltd,Site,Cleaning,3000.00,Ann Lee
    PO-24,2026-09-17,Acme Ltd,Site,Cleaning,3000.00,Ann Lee
    PO-25,2026-09-24,Acme Ltd,Site,Cleaning,3000.00,Ann Lee
    PO-26,2026-10-01,Acme Ltd,Site,Cleaning,3000.00,Ann Lee
    PO-27,2026-10-08,Acme Ltd,Site,Cleaning,3000.00,Ann Lee
    PO-28,2026-10-15,Acme Ltd,Site,Cleaning,3000.00,Ann Lee
    PO-29,2026-10-22,Acme Ltd,Site,Cleaning,3000.00,Ann Lee
    PO-30,2026-10-29,Acme Ltd,Site,Cleaning,3000.00,Ann Lee
    PO-31,2026-11-05,Acme Ltd,Site,Cleaning,3000.00,Ann Lee
    PO-32,2026-11-12,Acme Ltd,Site,Cleaning,3000.00,Ann Lee
    PO-39,2026-11-16,Acme Ltd,Site,Cleaning,4900.00,Ann Lee
    PO-40,2026-11-17,Acme Ltd,Site,Cleaning,4800.00,Ann Lee
    PO-33,2026-11-19,Acme Ltd,Site,Cleaning,3000.00,Ann Lee
    PO-34,2026-11-26,Acme Ltd,Site,Cleaning,3000.00,Ann Lee
    PO-35,2026-12-03,Acme Ltd,Site,Cleaning,3000.00,Ann Lee
    PO-36,2026-12-10,Acme Ltd,Site,Cleaning,3000.00,Ann Lee
    PO-37,2026-12-17,Acme Ltd,Site,Cleaning,3000.00,Ann Lee
    PO-38,2026-12-24,Acme Ltd,Site,Cleaning,3000.00,Ann Lee

    """
  expected = """
    Checked 40 orders.
    Groups flagged: 1
    Groups cleared by a delegation or a senior signature: 0
    Recurring patterns set aside: 2

    FLAGGED 1: 2 orders totaling 9,700.00
      That is 4,700.00 more than any of its approvers could approve.
        Order  Date          Amount  Approver  Authority  Supplier  Description
        PO-39  2026-11-16  4,900.00  Ann Lee    5,000.00  Acme Ltd  Cleaning
        PO-40  2026-11-17  4,800.00  Ann Lee    5,000.00  Acme Ltd  Cleaning
      Authority held that day:
        PO-39, PO-40: Ann Lee's own limit of 5,000.00 (from 2025-01-01)
      Grouped because:
        Time: 1 day from first to last (the window is 14 days)
        Project: Site, for every order
        Description: each is at least 100% like that of PO-39 (50% is needed)
        Supplier: Acme Ltd, for every order

    RECURRING 1: 26 orders totaling 78,000.00
      About every 7 days from 2026-07-02 to 2026-12-24
      Like PO-13: Cleaning, from Acme Ltd, for 3,000.00
      Project: Site
      Orders: PO-13, PO-14, PO-15, PO-16, PO-17, PO-18, PO-19, PO-20, PO-21, PO-22, PO-23, PO-24, PO-25, PO-26, PO-27, PO-28, PO-29, PO-30, PO-31, PO-32, PO-33, PO-34, PO-35, PO-36, PO-37, PO-38

    RECURRING 2: 12 orders totaling 36,000.00
      About every 14 days from 2026-01-05 to 2026-06-22
      Like PO-01: Cleaning, from Acme Ltd, for 3,000.00
      Project: Site
      Orders: PO-01, PO-02, PO-03, PO-04, PO-05, PO-06, PO-07, PO-08, PO-09, PO-10, PO-11, PO-12

    """
  expect audit(Tables { orders }) == CommandResult { exit_code: 1, stdout: expected }
}

test "a short standing order is set aside, whatever pattern follows it" with scenarios {
  orders = """
    PO-01,2026-01-05,Acme Ltd,Site,Cleaning,3000.00,Ann Lee
    PO-11,2026-01-05,Acme Ltd,Plant,Valves,2900.00,Ann Lee
    PO-02,2026-01-19,Acme Ltd,Site,Cleaning,3000.00,Ann Lee
    PO-12,2026-01-19,Acme Ltd,Plant,Valves,2900.00,Ann Lee
    PO-03,2026-02-02,Acme Ltd,Site,Cleaning,3000.00,Ann Lee
    PO-13,2026-02-02,Acme Ltd,Plant,Valves,2900.00,Ann Lee
    PO-04,2026-02-16,Acme Ltd,Site,Cleaning,3000.00,Ann Lee
    PO-14,2026-02-16,Acme Ltd,Plant,Valves,2900.00,Ann Lee
    PO-05,2026-03-02,Acme Ltd,Site,Cleaning,3000.00,Ann Lee
    PO-15,2026-03-02,Acme Ltd,Plant,Valves,2900.00,Ann Lee
    PO-16,2026-04-02,Acme Ltd,Plant,Valves,2900.00,Ann Lee
    PO-17,2026-05-02,Acme Ltd,Plant,Valves,2900.00,Ann Lee
    PO-18,2026-06-02,Acme Ltd,Plant,Valves,2900.00,Ann Lee
    PO-19,2026-07-02,Acme Ltd,Plant,Valves,2900.00,Ann Lee
    PO-20,2026-08-02,Acme Ltd,Plant,Valves,2900.00,Ann Lee
    PO-21,2026-09-02,Acme Ltd,Plant,Valves,2900.00,Ann Lee
    PO-22,2026-10-02,Acme Ltd,Plant,Valves,2900.00,Ann Lee
    PO-23,2026-11-02,Acme Ltd,Plant,Valves,2900.00,Ann Lee
    PO-24,2026-12-02,Acme Ltd,Plant,Valves,2900.00,Ann Lee
    PO-06,2027-01-02,Acme Ltd,Site,Cleaning,40.00,Ann Lee
    PO-07,2027-02-02,Acme Ltd,Site,Cleaning,40.00,Ann Lee
    PO-08,2027-03-02,Acme Ltd,Site,Cleaning,40.00,Ann Lee
    PO-09,2027-04-02,Acme Ltd,Site,Cleaning,40.00,Ann Lee
    PO-10,2027-05-02,Acme Ltd,Site,Cleaning,40.00,Ann Lee

    """
  expected = """
    Checked 24 orders.
    Groups flagged: 0
    Groups cleared by a delegation or a senior signature: 0
    Recurring patterns set aside: 4

    RECURRING 1: 9 orders totaling 26,100.00
      About every 31 days from 2026-04-02 to 2026-12-02
      Like PO-16: Valves, from Acme Ltd, for 2,900.00
      Project: Plant
      Orders: PO-16, PO-17, PO-18, PO-19, PO-20, PO-21, PO-22, PO-23, PO-24

    RECURRING 2: 5 orders totaling 15,000.00
      About every 14 days from 2026-01-05 to 2026-03-02
      Like PO-01: Cleaning, from Acme Ltd, for 3,000.00
      Project: Site
      Orders: PO-01, PO-02, PO-03, PO-04, PO-05

    RECURRING 3: 5 orders totaling 14,500.00
      About every 14 days from 2026-01-05 to 2026-03-02
      Like PO-11: Valves, from Acme Ltd, for 2,900.00
      Project: Plant
      Orders: PO-11, PO-12, PO-13, PO-14, PO-15

    RECURRING 4: 5 orders totaling 200.00
      About every 31 days from 2027-01-02 to 2027-05-02
      Like PO-06: Cleaning, from Acme Ltd, for 40.00
      Project: Site
      Orders: PO-06, PO-07, PO-08, PO-09, PO-10

    """
  expect audit(Tables { orders }) == CommandResult { stdout: expected }
}

test "a standing order that changes its pace twice is three patterns" with scenarios {
  orders = """
    PO-01,2026-01-05,Acme Ltd,Site,Cleaning,3000.00,Ann Lee
    PO-02,2026-01-19,Acme Ltd,Site,Cleaning,3000.00,Ann Lee
    PO-03,2026-02-02,Acme Ltd,Site,Cleaning,3000.00,Ann Lee
    PO-04,2026-02-16,Acme Ltd,Site,Cleaning,3000.00,Ann Lee
    PO-05,2026-03-02,Acme Ltd,Site,Cleaning,3000.00,Ann Lee
    PO-06,2026-04-02,Acme Ltd,Site,Cleaning,2000.00,Ann Lee
    PO-07,2026-05-02,Acme Ltd,Site,Cleaning,2000.00,Ann Lee
    PO-08,2026-06-02,Acme Ltd,Site,Cleaning,2000.00,Ann Lee
    PO-09,2026-07-02,Acme Ltd,Site,Cleaning,2000.00,Ann Lee
    PO-10,2026-08-02,Acme Ltd,Site,Cleaning,2000.00,Ann Lee
    PO-11,2026-09-02,Acme Ltd,Site,Cleaning,2000.00,Ann Lee
    PO-12,2026-10-02,Acme Ltd,Site,Cleaning,2000.00,Ann Lee
    PO-13,2026-11-02,Acme Ltd,Site,Cleaning,2000.00,Ann Lee
    PO-14,2026-12-02,Acme Ltd,Site,Cleaning,2000.00,Ann Lee
    PO-15,2027-01-02,Acme Ltd,Site,Cleaning,2000.00,Ann Lee
    PO-16,2027-02-02,Acme Ltd,Site,Cleaning,2000.00,Ann Lee
    PO-17,2027-03-02,Acme Ltd,Site,Cleaning,2000.00,Ann Lee
    PO-18,2027-03-15,Acme Ltd,Site,Cleaning,4000.00,Ann Lee
    PO-19,2027-03-22,Acme Ltd,Site,Cleaning,4000.00,Ann Lee
    PO-20,2027-03-29,Acme Ltd,Site,Cleaning,4000.00,Ann Lee
    PO-21,2027-04-05,Acme Ltd,Site,Cleaning,4000.00,Ann Lee
    PO-22,2027-04-12,Acme Ltd,Site,Cleaning,4000.00,Ann Lee
    PO-23,2027-04-19,Acme Ltd,Site,Cleaning,4000.00,Ann Lee
    PO-24,2027-04-26,Acme Ltd,Site,Cleaning,4000.00,Ann Lee
    PO-25,2027-05-03,Acme Ltd,Site,Cleaning,4000.00,Ann Lee
    PO-26,2027-05-10,Acme Ltd,Site,Cleaning,4000.00,Ann Lee
    PO-27,2027-05-17,Acme Ltd,Site,Cleaning,4000.00,Ann Lee

    """
  expected = """
    Checked 27 orders.
    Groups flagged: 0
    Groups cleared by a delegation or a senior signature: 0
    Recurring patterns set aside: 3

    RECURRING 1: 10 orders totaling 40,000.00
      About every 7 days from 2027-03-15 to 2027-05-17
      Like PO-18: Cleaning, from Acme Ltd, for 4,000.00
      Project: Site
      Orders: PO-18, PO-19, PO-20, PO-21, PO-22, PO-23, PO-24, PO-25, PO-26, PO-27

    RECURRING 2: 12 orders totaling 24,000.00
      About every 31 days from 2026-04-02 to 2027-03-02
      Like PO-06: Cleaning, from Acme Ltd, for 2,000.00
      Project: Site
      Orders: PO-06, PO-07, PO-08, PO-09, PO-10, PO-11, PO-12, PO-13, PO-14, PO-15, PO-16, PO-17

    RECURRING 3: 5 orders totaling 15,000.00
      About every 14 days from 2026-01-05 to 2026-03-02
      Like PO-01: Cleaning, from Acme Ltd, for 3,000.00
      Project: Site
      Orders: PO-01, PO-02, PO-03, PO-04, PO-05

    """
  expect audit(Tables { orders }) == CommandResult { stdout: expected }
}
