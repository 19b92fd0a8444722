// Input that stops the audit.
import server/scenarios { run_command, write_file }
import ./tables { Tables, audit, refusal, split, usual_limits, with_tables }

test "bad input stops the audit, and names the file and the line" with scenarios {
  expect audit(Tables { orders: "1,2026-03-02,Acme,P,Chairs,,Ann Lee\n" })
    == refusal("orders.csv, line 2: amount is blank")
  with_tables(split, () => {
    expect run_command("orders.csv --limits x") == refusal("x: no such file or folder")
    expect run_command("orders.csv --limits delegations.csv")
      == refusal("delegations.csv, line 1: there's no column named approver")
  })
}

test "suppliers with no name aren't taken for one supplier" with scenarios {
  orders = """
    PO-01,2026-01-05,Acme Ltd,Refit,Laptops,100.00,Ann Lee
    PO-02,2026-01-05,???,Refit,Laptops,4900.00,Ann Lee
    PO-03,2026-01-06,-,Refit,Laptops,4900.00,Ann Lee

    """
  expect audit(Tables { orders }) == refusal("orders.csv, line 3: supplier is blank")
}

test "suppliers aren't related through one with no name" with scenarios {
  expect audit(Tables { ..split, related: "Acme,-,\nApex,?,\n" })
    == refusal("related.csv, line 2: related_to is blank")
}

test "two spellings of one person can't have limits that start on one day" with scenarios {
  orders = """
    PO-01,2026-03-02,Acme Ltd,Refit,Laptops,4900.00,Ann Lee
    PO-02,2026-03-03,Acme Ltd,Refit,Laptops,4900.00,Ann Lee

    """
  limits = usual_limits + "Pat O'Neil,5000.00,2025-01-01,\nPAT O’NEIL,9000.00,2025-01-01,\n"
  expect audit(Tables { orders, limits })
    == refusal("limits.csv, line 5: PAT O’NEIL has two limits that start on 2025-01-01")
}

test "a delegation may last one day, but can't end before it starts" with scenarios {
  orders = """
    PO-01,2026-03-02,Acme Ltd,Refit,Laptops,4900.00,Ann Lee
    PO-02,2026-03-03,Acme Ltd,Refit,Laptops,4900.00,Ann Lee

    """
  delegations = """
    Bea Ortiz,Ann Lee,,2026-03-02,2026-03-02
    Bea Ortiz,Ann Lee,,2026-03-04,2026-03-03

    """
  expect audit(Tables { orders, delegations })
    == refusal("delegations.csv, line 3: until is before from")
}

test "an order that cites an unknown contract stops the audit" with scenarios {
  orders = """
    P1,2026-03-02,Acme,Refit,Laptops,4900.00,Ann Lee,C1
    P2,2026-03-03,Acme,Refit,Laptops,4900.00,Ann Lee,C9

    """
  contracts = """
    C1,Acme,Refit,10000.00,2026-01-01,2026-12-31,Bea Ortiz,2026-01-01

    """
  expect audit(Tables { orders, contracts })
    == refusal("orders.csv, line 3: there's no contract C9")
}

test "a contract with no ceiling and no end still needs a start" with scenarios {
  orders = """
    PO-1,2026-03-02,Dale Dairy,Canteen,Milk,100.00,Ann Lee,C-1

    """
  contracts = """
    C-1,Dale Dairy,,,2026-01-01,,Bea Ortiz,2025-12-15
    C-2,Northpump,,,,,Bea Ortiz,2025-12-15

    """
  expect audit(Tables { orders, contracts }) == refusal("contracts.csv, line 3: from is blank")
}

// For each column of a file, a valid cell and some that can't be read. A # is the row's number.
const layouts: List<(Text, List<(Text, Text, List<Text>)>)> = [
  (
    "orders.csv",
    [
      ("id", "#", [""]),
      ("date", "2026-03-0#", ["", "2026-13-01"]),
      ("supplier", "Acme", [""]),
      ("project", "Refit", []),
      ("description", "Desks", []),
      ("amount", "4000", ["", "-1", "n/a"]),
      ("approver", "Ann Lee", [""]),
    ],
  ),
  (
    "limits.csv",
    [
      ("approver", "Ann Lee", [""]),
      ("limit", "5000", ["", "-1", "n/a"]),
      ("from", "2026-01-0#", ["", "1/1/2026"]),
      ("until", "2026-12-31", ["never"]),
    ],
  ),
  (
    "delegations.csv",
    [
      ("giver", "Bea Ortiz", [""]),
      ("receiver", "Ann Lee", [""]),
      ("limit", "6000", ["-1", "all"]),
      ("from", "2026-01-0#", ["", "1/1/2026"]),
      ("until", "2026-12-31", ["", "never"]),
    ],
  ),
  (
    "related.csv",
    [("supplier", "Acme", [""]), ("related_to", "Apex", [""]), ("reason", "kin", [])],
  ),
  (
    "contracts.csv",
    [
      ("id", "C#", [""]),
      ("supplier", "Acme", [""]),
      ("project", "Refit", []),
      ("ceiling", "100", ["-1", "none"]),
      ("from", "2026-01-0#", [""]),
      ("until", "2026-12-31", ["never"]),
      ("approver", "Bea Ortiz", [""]),
      ("signed", "2026-01-01", ["", "1/1/2026"]),
    ],
  ),
]

test "one bad cell stops the audit, in any row and column of any file" with scenarios {
  (file, columns) = layouts[each(0..layouts.size)]
  good = columns.map(column => column.1)

  // Each bad row, and how the refusal of it begins.
  var bad_rows: List<(List<Text>, Text)> = [(copy good[1..], "a row"), (good + ["more"], "a row")]
  for at, (name, _, bad_cells) in columns {
    for cell in bad_cells { bad_rows.push((good[..at] + [cell] + good[at + 1..], name)) }
  }

  tables = if file == "contracts.csv" {
    Tables { ..split, orders: split.orders.replace("\n", ",\n"), contracts: "" }
  } else {
    split
  }

  with_tables(tables, () => {
    for (bad_row, culprit) in bad_rows {
      // In the last round, no row is bad.
      for bad_line in 2..=5 {
        var text = columns.map(column => column.0).join(",") + "\n"
        for line in 2..=4 {
          text.add(
            (if line == bad_line { bad_row } else { good }).join(",").replace("#", "{line}") + "\n"
          )
        }

        write_file(file, text)
        run = run_command(tables.arguments())
        if bad_line == 5 {
          expect run.exit_code == 1 and run.stderr == ""
        } else {
          expect run.exit_code == 2 and run.stdout == ""
          expect run.stderr.starts_with("splitcheck: {file}, line {bad_line}: {culprit} ")
        }
      }
    }
  })
}

test "a damaged orders file gives a whole report or a refusal" (position: u16, byte: u8?)
    with scenarios {
  (file, whole) = split.files()[0]
  var damaged = copy whole.bytes
  index = Int(position) % damaged.size
  if byte is some(new_byte) { damaged[index] = new_byte } else { damaged.truncate(index) }
  with_tables(split, () => {
    write_file(file, damaged)
    run = run_command(split.arguments())
    if run.exit_code == 2 {
      expect run.stdout == "" and run.stderr.starts_with("splitcheck: orders.csv")
    } else {
      expect run.exit_code == if run.stdout.contains("\nFLAGGED 1") { 1 } else { 0 }
      expect run.stdout.starts_with("Checked ") and run.stderr == ""
    }
  })
}
