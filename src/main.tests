// These tests run the real main on a simulated machine.
import random
import unicode
import server/scenarios { CommandResult, run_command, start_command, write_file }
import ./model
import ./read_back

const order_header = "id,date,supplier,project,description,amount,approver\n"
const all_files = "orders.csv --limits limits.csv --delegations lent.csv --related related.csv"

const split =
  "1,2026-03-02,Acme,Refit,Laptops,4900,Ann\n2,2026-03-05,Apex,Refit,Laptop docks,4900.01,Cy\n"

fn with_orders(rows: Str, scene: fn()) {
  scenarios.run(main, autostart: false, () => {
    write_file("orders.csv", order_header + rows)
    write_file(
      "limits.csv",
      "approver,limit,from,until\nAnn,5000,2026-01-01,\nBea,8000,2025-06-01,\n",
    )
    write_file("lent.csv", "giver,receiver,limit,from,until\nBea,Cy,50000,2026-03-01,2026-03-31\n")
    write_file("related.csv", "supplier,related_to,reason\nAcme,Apex,same owner\n")
    scene()
  })
}

fn refusal(message: Str) -> CommandResult {
  CommandResult { exit_code: 2, stderr: "splitcheck: {message}\n" }
}

test "the options decide what's close enough" with scenarios {
  with_orders(split, () => {
    expect run_command("{all_files} --window 3 --similarity 66").exit_code == 1
    expect run_command("{all_files} --window 2").exit_code == 0
    expect run_command("{all_files} --similarity 67").exit_code == 0
    expect run_command("orders.csv --limits limits.csv").exit_code == 0
    expect run_command("{all_files} --similarity 101").exit_code == 2
    expect run_command("{all_files} --window -1").exit_code == 2
  })
}

test "an option that's given twice is refused, so that no file goes unread" with scenarios {
  (option, value) = each(
    ("--related", "other.csv"),
    ("--delegations", "other.csv"),
    ("--limits", "other.csv"),
    ("--window", "1"),
    ("--similarity", "100"),
  )
  with_orders(split, () => {
    write_file("other.csv", "supplier,related_to,reason,approver,giver,receiver,limit,from,until\n")
    expect run_command("{all_files} --window 14 --similarity 50 {option} {value}")
      == refusal("{option} was given twice (see --help)")
  })
}

// Each ~ is a place for a character that can't be seen.
const marked_files: List<(Text, Text)> = [
  (
    "orders.csv",
    order_header
      + "1,2026-03-02,Ac~me~,Sales ~ re~fit,~Lap~tops,4900,~An~n\n"
      + "2,2026-03-05,~Apex,Sales refit~,Laptops ~,4900,C~y\n",
  ),
  ("limits.csv", "approver,limit,from,until\nA~nn,5000,2026-01-01,\nBea~,8000,2025-06-01,\n"),
  ("lent.csv", "giver,receiver,limit,from,until\n~Bea,Cy ~,,2026-03-01,2026-03-31\n"),
  ("related.csv", "supplier,related_to,reason\nAcme ~,A~pex,\n"),
]

test "no character that can't be seen changes a finding, in any name or description"
    with scenarios {
  var unseen = List<Char>()
  for code in 0..0x2_0000 {
    if Char.of(u32(code)) is some(c) and not c.is_space() {
      if unicode.is_default_ignorable(c) or unicode.category(c) is :control { unseen.push(c) }
    }
  }

  var rng = random.new(2027)
  with_orders("", () => {
    for c in unseen {
      for (name, marked) in marked_files {
        pieces = marked.split('~').list()
        var text = "{pieces[0]}"
        for piece in pieces[1..] {
          text.add(if rng.below(2) == 0 { "{c}{piece}" } else { "{piece}" })
        }

        write_file(name, text)
      }

      report = run_command(all_files).stdout
      expect report.contains("FLAGGED 1: 2 orders totaling 9,800.00\n  That is 1,800.00 more")
      expect not report.contains("had no limit")
    }
  })
}

test "bad input stops the audit, and names the file and the line" with scenarios {
  with_orders("1,2026-03-02,Acme,P,Chairs,,Ann\n", () => {
    expect run_command(all_files) == refusal("orders.csv, line 2: amount is blank")
    write_file("orders.csv", order_header)
    expect run_command("orders.csv --limits x") == refusal("x: no such file or folder")
    expect run_command("orders.csv --limits lent.csv")
      == refusal("lent.csv, line 1: there's no column named approver")
  })
}

test "a report that can't be written exits with 3" with scenarios {
  with_orders(split, () => {
    process = start_command(all_files)
    process.close_output()
    expect process.wait_for_exit(1m) == 3
  })
}

test "a damaged orders file gives a whole report or a refusal" (position: u16, byte: u8?)
    with scenarios {
  var damaged = concat([order_header, split])
  index = Int(position) % damaged.size
  if byte is some(new_byte) { damaged[index] = new_byte } else { damaged.truncate(index) }
  with_orders("", () => {
    write_file("orders.csv", damaged)
    run = run_command(all_files)
    if run.exit_code == 2 {
      expect run.stdout == "" and run.stderr.starts_with("splitcheck: orders.csv")
    } else {
      expect run.exit_code == if run.stdout.contains("\nFLAGGED 1") { 1 } else { 0 }
      expect run.stdout.starts_with("Checked ") and run.stderr == ""
    }
  })
}

test "the report says what the model finds" with scenarios {
  var rng = random.new(2027), reports = ""
  with_orders("", () => {
    for round in 0..200 {
      var office = if round % 2 == 0 {
        model.draw_busy(edit rng)
      } else {
        model.draw_long(edit rng)
      }

      office.drop_rival_grades()
      for (name, text) in read_back.files(office) { write_file(name, text) }
      run = run_command("{all_files} --window {office.window}")
      exit_code = read_back.check(run.stdout, office)
      expect run.exit_code == exit_code and run.stderr == ""
      reports.add(run.stdout)
    }
  })

  phrases = [
    "FLAGGED 2",
    "CLEARED 2",
    "RECURRING 2",
    "in full",
    "up to",
    "had no limit",
    "LEFTOVER 2",
    "of FLAGGED 2",
    "of RECURRING 2",
    "which one of their",
    "more than any of their",
  ]
  for phrase in phrases { expect reports.count(phrase) >= 10 }
}

// For each column of a file, a valid cell and some that can't be read. A # is the row's number.
const layouts: List<(Text, List<(Text, Text, List<Text>)>)> = [
  (
    "orders.csv",
    [
      ("id", "#", [""]),
      ("date", "2026-03-0#", ["", "2026-13-01"]),
      ("supplier", "Acme", [""]),
      ("project", "Refit", []),
      ("description", "Desks", []),
      ("amount", "4000", ["", "-1", "n/a"]),
      ("approver", "Ann", [""]),
    ],
  ),
  (
    "limits.csv",
    [
      ("approver", "Ann", [""]),
      ("limit", "5000", ["", "-1", "n/a"]),
      ("from", "2026-01-0#", ["", "1/1/2026"]),
      ("until", "2026-12-31", ["never"]),
    ],
  ),
  (
    "lent.csv",
    [
      ("giver", "Bea", [""]),
      ("receiver", "Ann", [""]),
      ("limit", "6000", ["-1", "all"]),
      ("from", "2026-01-0#", ["", "1/1/2026"]),
      ("until", "2026-12-31", ["", "never"]),
    ],
  ),
  (
    "related.csv",
    [("supplier", "Acme", [""]), ("related_to", "Apex", [""]), ("reason", "kin", [])],
  ),
]

test "one bad cell stops the audit, in any row and column of any file" with scenarios {
  (file, columns) = layouts[each(0..4)]
  good = columns.map(column => column.1)
  var bad_rows: List<List<Text>> = [copy good[1..], good + ["more"]]
  for at, column in columns {
    for cell in column.2 { bad_rows.push(good[..at] + [cell] + good[at + 1..]) }
  }

  with_orders(split, () => {
    for bad_row in bad_rows {
      // In the last round, no row is bad.
      for bad_line in 2..=5 {
        var text = columns.map(column => column.0).join(",") + "\n"
        for line in 2..=4 {
          text.add(
            (if line == bad_line { bad_row } else { good }).join(",").replace("#", "{line}") + "\n"
          )
        }

        write_file(file, text)
        run = run_command(all_files)
        if bad_line == 5 {
          expect run.exit_code == 1 and run.stderr == ""
        } else {
          expect run.exit_code == 2 and run.stdout == ""
          expect run.stderr.starts_with("splitcheck: {file}, line {bad_line}: ")
        }
      }
    }
  })
}

const junior_and_senior =
  "approver,limit,from,until\nAnn,5000.00,2025-01-01,\nBea,50000.00,2025-01-01,\n"

const contract_header = "id,supplier,project,ceiling,from,until,approver,signed\n"
const under_contracts = "orders.csv --limits limits.csv --contracts contracts.csv"

// The orders have a contract column. Ann and Cy may approve 5,000, and Bea 50,000.
fn with_contracts(orders: Str, contracts: Str, scene: fn()) {
  with_orders("", () => {
    write_file("orders.csv", order_header.replace("\n", ",contract\n") + orders)
    write_file("contracts.csv", contract_header + contracts)
    write_file("limits.csv", junior_and_senior + "Cy,5000.00,2025-01-01,\n")
    scene()
  })
}

test "an order that cites an unknown contract stops the audit" with scenarios {
  orders = """
    P1,2026-03-02,Acme,Refit,Laptops,4900.00,Ann,C1
    P2,2026-03-03,Acme,Refit,Laptops,4900.00,Ann,C9

    """
  contracts = """
    C1,Acme,Refit,10000.00,2026-01-01,2026-12-31,Bea,2026-01-01

    """
  with_contracts(orders, contracts, () => {
    expect run_command(under_contracts) == CommandResult {
      exit_code: 2,
      stderr: "splitcheck: orders.csv, line 3: there's no contract C9\n",
    }
  })
}

test "a contract's cells can't be unreadable, or blank if they're needed" with scenarios {
  good: List<Text> = ["C1", "Acme", "Refit", "100", "2026-01-01", "2026-12-31", "Bea", "2026-01-01"]
  (column, cell) = each(
    (0, ""),
    (1, ""),
    (3, "none"),
    (3, "-1"),
    (4, ""),
    (5, "never"),
    (6, ""),
    (7, ""),
    (7, "1/1/2026"),
  )
  with_contracts("", (good[..column] + ["{cell}"] + good[column + 1..]).join(","), () => {
    run = run_command(under_contracts)
    expect run.exit_code == 2 and run.stdout == ""
    name = contract_header.trim().split(',').list()[column]
    expect run.stderr.starts_with("splitcheck: contracts.csv, line 2: {name} ")
  })
}

test "two tables of contracts are refused" with scenarios {
  with_contracts("", "", () => {
    expect run_command("{under_contracts} --contracts contracts.csv")
      == refusal("--contracts was given twice (see --help)")
  })
}

// Reads back the reports of 200 drawn offices, and returns them all.
fn checked_reports(draw: fn(edit random.Rng) -> model.Office) -> Text {
  var rng = random.new(2027), reports = ""
  with_orders("", () => {
    for _ in 0..200 {
      var office = draw(edit rng)
      office.drop_rival_grades()
      for (name, text) in read_back.files(office) { write_file(name, text) }
      run = run_command("{all_files} --contracts contracts.csv --window {office.window}")
      expect run.exit_code == read_back.check(run.stdout, office) and run.stderr == ""
      reports.add(run.stdout)
    }
  })

  reports
}

test "the report says what the model finds of contracts" with scenarios {
  reports = checked_reports(model.draw_with_deals)
  phrases = [
    "of CONTRACT 2",
    "With C10, C",
    "Project: any",
    "Honored, with",
    "contract not honored",
    "another supplier",
    "another project",
    "outside its period",
    "before it was signed",
    "over the ceiling",
  ]
  for phrase in phrases { expect reports.count(phrase) >= 10 }
}

test "the report says what the model finds of contracts with no ceiling or no end" with scenarios {
  reports = checked_reports(model.draw_with_blanks)
  phrases = [
    "no ceiling (from",
    "no ceiling (2026",
    "Signed close to C10, C",
    "With C",
    "Honored.",
    "outside its period",
    "over the ceiling",
    "over the signer's authority",
  ]
  for phrase in phrases { expect reports.count(phrase) >= 10 }
}

const full_names =
  "approver,limit,from,until\nAnn Lee,5000.00,2025-01-01,\nBea Ortiz,50000.00,2025-01-01,\n"

test "a contract with no ceiling and no end still needs a start" with scenarios {
  orders = """
    PO-1,2026-03-02,Dale Dairy,Canteen,Milk,100.00,Ann Lee,C-1

    """
  contracts = """
    C-1,Dale Dairy,,,2026-01-01,,Bea Ortiz,2025-12-15
    C-2,Northpump,,,,,Bea Ortiz,2025-12-15

    """
  with_contracts(orders, contracts, () => {
    write_file("limits.csv", full_names)
    expect run_command(under_contracts) == refusal("contracts.csv, line 3: from is blank")
  })
}

test "a number in words or Roman numerals doesn't hide a split" with scenarios {
  rows = """
    PO-01,2026-01-05,Acme Ltd,Refit,Phase three,4900.00,Ann Lee
    PO-02,2026-01-06,Acme Ltd,Refit,Phase four,4900.00,Ann Lee
    PO-03,2026-02-04,Acme Ltd,Refit,Phase I,4800.00,Ann Lee
    PO-04,2026-02-05,Acme Ltd,Refit,Phase II,4800.00,Ann Lee
    PO-05,2026-03-06,Acme Ltd,Refit,Twenty-five laptops,4700.00,Ann Lee
    PO-06,2026-03-07,Acme Ltd,Refit,Thirty laptops,4700.00,Ann Lee
    PO-07,2026-04-05,Acme Ltd,Refit,21st installment,4600.00,Ann Lee
    PO-08,2026-04-06,Acme Ltd,Refit,Twenty-second installment,4600.00,Ann Lee
    PO-09,2026-05-05,Acme Ltd,Refit,Four desks,4500.00,Ann Lee
    PO-10,2026-05-06,Acme Ltd,Refit,Four chairs,4500.00,Ann Lee
    PO-11,2026-06-04,Acme Ltd,Refit,Phase XXXVIII,4400.00,Ann Lee
    PO-12,2026-06-05,Acme Ltd,Refit,Phase XXXIX,4400.00,Ann Lee

    """
  expected = """
    Checked 12 orders.
    Groups flagged: 5
    Groups cleared by a delegation or a senior signature: 0
    Recurring patterns set aside: 0

    FLAGGED 1: 2 orders totaling 9,800.00
      That is 4,800.00 more than any of its approvers could approve.
        Order  Date          Amount  Approver  Authority  Supplier  Description
        PO-01  2026-01-05  4,900.00  Ann Lee    5,000.00  Acme Ltd  Phase three
        PO-02  2026-01-06  4,900.00  Ann Lee    5,000.00  Acme Ltd  Phase four
      Authority held that day:
        PO-01, PO-02: Ann Lee's own limit of 5,000.00 (from 2025-01-01)
      Grouped because:
        Time: 1 day from first to last (the window is 14 days)
        Project: Refit, for every order
        Description: none says what was bought
        Supplier: Acme Ltd, for every order

    FLAGGED 2: 2 orders totaling 9,600.00
      That is 4,600.00 more than any of its approvers could approve.
        Order  Date          Amount  Approver  Authority  Supplier  Description
        PO-03  2026-02-04  4,800.00  Ann Lee    5,000.00  Acme Ltd  Phase I
        PO-04  2026-02-05  4,800.00  Ann Lee    5,000.00  Acme Ltd  Phase II
      Authority held that day:
        PO-03, PO-04: Ann Lee's own limit of 5,000.00 (from 2025-01-01)
      Grouped because:
        Time: 1 day from first to last (the window is 14 days)
        Project: Refit, for every order
        Description: none says what was bought
        Supplier: Acme Ltd, for every order

    FLAGGED 3: 2 orders totaling 9,400.00
      That is 4,400.00 more than any of its approvers could approve.
        Order  Date          Amount  Approver  Authority  Supplier  Description
        PO-05  2026-03-06  4,700.00  Ann Lee    5,000.00  Acme Ltd  Twenty-five laptops
        PO-06  2026-03-07  4,700.00  Ann Lee    5,000.00  Acme Ltd  Thirty laptops
      Authority held that day:
        PO-05, PO-06: Ann Lee's own limit of 5,000.00 (from 2025-01-01)
      Grouped because:
        Time: 1 day from first to last (the window is 14 days)
        Project: Refit, for every order
        Description: each is at least 100% like that of PO-05 (50% is needed)
        Supplier: Acme Ltd, for every order

    FLAGGED 4: 2 orders totaling 9,200.00
      That is 4,200.00 more than any of its approvers could approve.
        Order  Date          Amount  Approver  Authority  Supplier  Description
        PO-07  2026-04-05  4,600.00  Ann Lee    5,000.00  Acme Ltd  21st installment
        PO-08  2026-04-06  4,600.00  Ann Lee    5,000.00  Acme Ltd  Twenty-second installment
      Authority held that day:
        PO-07, PO-08: Ann Lee's own limit of 5,000.00 (from 2025-01-01)
      Grouped because:
        Time: 1 day from first to last (the window is 14 days)
        Project: Refit, for every order
        Description: none says what was bought
        Supplier: Acme Ltd, for every order

    FLAGGED 5: 2 orders totaling 8,800.00
      That is 3,800.00 more than any of its approvers could approve.
        Order  Date          Amount  Approver  Authority  Supplier  Description
        PO-11  2026-06-04  4,400.00  Ann Lee    5,000.00  Acme Ltd  Phase XXXVIII
        PO-12  2026-06-05  4,400.00  Ann Lee    5,000.00  Acme Ltd  Phase XXXIX
      Authority held that day:
        PO-11, PO-12: Ann Lee's own limit of 5,000.00 (from 2025-01-01)
      Grouped because:
        Time: 1 day from first to last (the window is 14 days)
        Project: Refit, for every order
        Description: none says what was bought
        Supplier: Acme Ltd, for every order

    """
  with_orders(rows, () => {
    write_file("limits.csv", full_names)
    expect run_command("orders.csv --limits limits.csv")
      == CommandResult { exit_code: 1, stdout: expected }
  })
}

test "weeks that are numbered in words are one pattern" with scenarios {
  rows = """
    PO-01,2026-01-05,Acme Ltd,Site,"Cleaning, week one",3000.00,Ann Lee
    PO-02,2026-01-12,Acme Ltd,Site,"Cleaning, week two",3000.00,Ann Lee
    PO-03,2026-01-19,Acme Ltd,Site,"Cleaning, week three",3000.00,Ann Lee
    PO-04,2026-01-26,Acme Ltd,Site,"Cleaning, week four",3000.00,Ann Lee
    PO-05,2026-02-02,Acme Ltd,Site,"Cleaning, week five",3000.00,Ann Lee
    PO-06,2026-02-09,Acme Ltd,Site,"Cleaning, week six",3000.00,Ann Lee
    PO-07,2026-02-16,Acme Ltd,Site,"Cleaning, week seven",3000.00,Ann Lee
    PO-08,2026-02-23,Acme Ltd,Site,"Cleaning, week eight",3000.00,Ann Lee
    PO-09,2026-03-02,Acme Ltd,Site,"Cleaning, week nine",3000.00,Ann Lee
    PO-10,2026-03-09,Acme Ltd,Site,"Cleaning, week ten",3000.00,Ann Lee
    PO-11,2026-03-16,Acme Ltd,Site,"Cleaning, week eleven",3000.00,Ann Lee
    PO-12,2026-03-23,Acme Ltd,Site,"Cleaning, week twelve",3000.00,Ann Lee

    """
  expected = """
    Checked 12 orders.
    Groups flagged: 0
    Groups cleared by a delegation or a senior signature: 0
    Recurring patterns set aside: 1

    RECURRING 1: 12 orders totaling 36,000.00
      About every 7 days from 2026-01-05 to 2026-03-23
      Like PO-01: Cleaning, week one, from Acme Ltd, for 3,000.00
      Project: Site
      Orders: PO-01, PO-02, PO-03, PO-04, PO-05, PO-06, PO-07, PO-08, PO-09, PO-10, PO-11, PO-12

    """
  with_orders(rows, () => {
    write_file("limits.csv", full_names)
    expect run_command("orders.csv --limits limits.csv") == CommandResult { stdout: expected }
  })
}

test "an apostrophe or a dash doesn't hide a split, or lose a person's limit" with scenarios {
  rows = """
    PO-01,2026-01-05,Acme Ltd,O'Neil wing,Laptops,4900.00,Ann Lee
    PO-11,2026-01-05,Acme Ltd,Depot,Desks,100.00,Pat O’Neil
    PO-02,2026-01-06,Acme Ltd,O’Neil wing,Laptops,4900.00,Ann Lee
    PO-12,2026-01-06,Acme Ltd,Depot,Desks,100.00,Pat O’Neil
    PO-03,2026-02-04,Acme Ltd,P-100,Laptops,4800.00,Ann Lee
    PO-04,2026-02-05,Acme Ltd,P–100,Laptops,4800.00,Ann Lee
    PO-05,2026-03-06,Acme Ltd,Refit,Laptops,4700.00,Ann Lee
    PO-06,2026-03-07,Acme Ltd,Refit.,Laptops,4700.00,Ann Lee
    PO-07,2026-04-05,Acme Ltd,P-10-2,Laptops,4600.00,Ann Lee
    PO-08,2026-04-06,Acme Ltd,P-1-02,Laptops,4600.00,Ann Lee
    PO-09,2026-05-05,Acme Ltd,Café,Laptops,4500.00,Ann Lee
    PO-10,2026-05-06,Acme Ltd,Cafe,Laptops,4500.00,Ann Lee

    """
  expected = """
    Checked 12 orders.
    Groups flagged: 3
    Groups cleared by a delegation or a senior signature: 0
    Recurring patterns set aside: 0

    FLAGGED 1: 2 orders totaling 9,800.00
      That is 4,800.00 more than any of its approvers could approve.
        Order  Date          Amount  Approver  Authority  Supplier  Description
        PO-01  2026-01-05  4,900.00  Ann Lee    5,000.00  Acme Ltd  Laptops
        PO-02  2026-01-06  4,900.00  Ann Lee    5,000.00  Acme Ltd  Laptops
      Authority held that day:
        PO-01, PO-02: Ann Lee's own limit of 5,000.00 (from 2025-01-01)
      Grouped because:
        Time: 1 day from first to last (the window is 14 days)
        Project: O'Neil wing, for every order
        Description: each is at least 100% like that of PO-01 (50% is needed)
        Supplier: Acme Ltd, for every order

    FLAGGED 2: 2 orders totaling 9,600.00
      That is 4,600.00 more than any of its approvers could approve.
        Order  Date          Amount  Approver  Authority  Supplier  Description
        PO-03  2026-02-04  4,800.00  Ann Lee    5,000.00  Acme Ltd  Laptops
        PO-04  2026-02-05  4,800.00  Ann Lee    5,000.00  Acme Ltd  Laptops
      Authority held that day:
        PO-03, PO-04: Ann Lee's own limit of 5,000.00 (from 2025-01-01)
      Grouped because:
        Time: 1 day from first to last (the window is 14 days)
        Project: P-100, for every order
        Description: each is at least 100% like that of PO-03 (50% is needed)
        Supplier: Acme Ltd, for every order

    FLAGGED 3: 2 orders totaling 9,400.00
      That is 4,400.00 more than any of its approvers could approve.
        Order  Date          Amount  Approver  Authority  Supplier  Description
        PO-05  2026-03-06  4,700.00  Ann Lee    5,000.00  Acme Ltd  Laptops
        PO-06  2026-03-07  4,700.00  Ann Lee    5,000.00  Acme Ltd  Laptops
      Authority held that day:
        PO-05, PO-06: Ann Lee's own limit of 5,000.00 (from 2025-01-01)
      Grouped because:
        Time: 1 day from first to last (the window is 14 days)
        Project: Refit, for every order
        Description: each is at least 100% like that of PO-05 (50% is needed)
        Supplier: Acme Ltd, for every order

    """
  with_orders(rows, () => {
    write_file("limits.csv", full_names + "Pat O'Neil,5000.00,2025-01-01,\n")
    expect run_command("orders.csv --limits limits.csv")
      == CommandResult { exit_code: 1, stdout: expected }
  })
}

// Each <name> is spelled afresh wherever it comes. The order under C1 is covered, and the other two
// are flagged with the authority that Bea lent.
const named_files: List<(Text, Text)> = [
  (
    "orders.csv",
    order_header.replace("\n", ",contract\n")
      + "1,2026-03-02,Acme,<Site'Mill-2>,Laptops,4900,<Iris O'Neil-Li>,\n"
      + "2,2026-03-05,Acme,<Site'Mill-2>,Laptops,4900,<Cy d'Iorio-Kim>,\n"
      + "3,2026-03-05,Acme,<Site'Mill-2>,Desks,4900,<Iris O'Neil-Li>,C1\n",
  ),
  (
    "limits.csv",
    "approver,limit,from,until\n<Iris O'Neil-Li>,5000,2026-01-01,\n<Bea D'Isa-Lin>,8000,2025-06-01,\n",
  ),
  (
    "lent.csv",
    "giver,receiver,limit,from,until\n<Bea D'Isa-Lin>,<Cy d'Iorio-Kim>,,2026-03-01,2026-03-31\n",
  ),
  (
    "contracts.csv",
    contract_header + "C1,Acme,<Site'Mill-2>,7000,2026-01-01,,<Bea D'Isa-Lin>,2026-01-01\n",
  ),
]

fn respelled(name: Str, edit rng: random.Rng) -> Text {
  name.chars
    .map(c => {
      forms = match c {
        '\'' => "'’‘`´ʼ′"
        '-' => "-‐‑–—−_/ "
        'i' | 'I' => "İIıi"
        else => "{c}{unicode.upper_char(c)}{unicode.lower_char(c)}"
      }

      "{forms.char_list()[rng.below(forms.char_count())]}"
    })
    .join("")
}

test "no spelling of a person or a project changes a finding, in any table" with scenarios {
  var rng = random.new(2027)
  with_orders("", () => {
    for _ in 0..100 {
      for (file, marked) in named_files {
        var text = ""
        for at, piece in marked.replace(">", "<").split('<').list() {
          text.add(if at % 2 == 1 { respelled(piece, edit rng) } else { "{piece}" })
        }

        write_file(file, text)
      }

      report = run_command("{under_contracts} --delegations lent.csv").stdout
      expect report.contains("Contracts: 1 (0 not honored, 0 orders not covered)\n")
      expect report.contains("FLAGGED 1: 2 orders totaling 9,800.00\n  That is 1,800.00 more")
      expect not report.contains("had no limit")
    }
  })
}

test "a Turkish name is the same in capitals" with scenarios {
  rows = """
    PO-01,2026-01-05,Acme Ltd,İzmir,Laptops,4900.00,Ann Lee
    PO-05,2026-01-05,Acme Ltd,Depot,Desks,100.00,IŞIK
    PO-02,2026-01-06,Acme Ltd,İZMİR,Laptops,4900.00,Ann Lee
    PO-06,2026-01-06,Acme Ltd,Depot,Desks,100.00,IŞIK
    PO-03,2026-02-04,Acme Ltd,Diyarbakır,Laptops,4800.00,Ann Lee
    PO-04,2026-02-05,Acme Ltd,DIYARBAKIR,Laptops,4800.00,Ann Lee

    """
  expected = """
    Checked 6 orders.
    Groups flagged: 2
    Groups cleared by a delegation or a senior signature: 0
    Recurring patterns set aside: 0

    FLAGGED 1: 2 orders totaling 9,800.00
      That is 4,800.00 more than any of its approvers could approve.
        Order  Date          Amount  Approver  Authority  Supplier  Description
        PO-01  2026-01-05  4,900.00  Ann Lee    5,000.00  Acme Ltd  Laptops
        PO-02  2026-01-06  4,900.00  Ann Lee    5,000.00  Acme Ltd  Laptops
      Authority held that day:
        PO-01, PO-02: Ann Lee's own limit of 5,000.00 (from 2025-01-01)
      Grouped because:
        Time: 1 day from first to last (the window is 14 days)
        Project: İzmir, for every order
        Description: each is at least 100% like that of PO-01 (50% is needed)
        Supplier: Acme Ltd, for every order

    FLAGGED 2: 2 orders totaling 9,600.00
      That is 4,600.00 more than any of its approvers could approve.
        Order  Date          Amount  Approver  Authority  Supplier  Description
        PO-03  2026-02-04  4,800.00  Ann Lee    5,000.00  Acme Ltd  Laptops
        PO-04  2026-02-05  4,800.00  Ann Lee    5,000.00  Acme Ltd  Laptops
      Authority held that day:
        PO-03, PO-04: Ann Lee's own limit of 5,000.00 (from 2025-01-01)
      Grouped because:
        Time: 1 day from first to last (the window is 14 days)
        Project: Diyarbakır, for every order
        Description: each is at least 100% like that of PO-03 (50% is needed)
        Supplier: Acme Ltd, for every order

    """
  with_orders(rows, () => {
    write_file("limits.csv", full_names + "Işık,5000.00,2025-01-01,\n")
    expect run_command("orders.csv --limits limits.csv")
      == CommandResult { exit_code: 1, stdout: expected }
  })
}

test "suppliers with no name aren't taken for one supplier" with scenarios {
  rows = """
    PO-01,2026-01-05,Acme Ltd,Refit,Laptops,100.00,Ann Lee
    PO-02,2026-01-05,???,Refit,Laptops,4900.00,Ann Lee
    PO-03,2026-01-06,-,Refit,Laptops,4900.00,Ann Lee

    """
  with_orders(rows, () => {
    write_file("limits.csv", full_names)
    expect run_command("orders.csv --limits limits.csv")
      == refusal("orders.csv, line 3: supplier is blank")
  })
}

test "suppliers aren't related through one with no name" with scenarios {
  with_orders(split, () => {
    write_file("related.csv", "supplier,related_to,reason\nAcme,-,\nApex,?,\n")
    expect run_command(all_files) == refusal("related.csv, line 2: related_to is blank")
  })
}
