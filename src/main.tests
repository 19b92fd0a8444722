// These tests run the real main on a simulated machine.
import random
import server/scenarios { CommandResult, run_command, start_command, write_file }
import ./model
import ./read_back

const order_header = "id,date,supplier,project,description,amount,approver\n"
const all_files = "orders.csv --limits limits.csv --delegations lent.csv --related related.csv"

const split =
  "1,2026-03-02,Acme,Refit,Laptops,4900,Ann\n2,2026-03-05,Apex,Refit,Laptop docks,4900.01,Cy\n"

fn with_orders(rows: Str, scene: fn()) {
  scenarios.run(main, autostart: false, () => {
    write_file("orders.csv", order_header + rows)
    write_file(
      "limits.csv",
      "approver,limit,from,until\nAnn,5000,2026-01-01,\nBea,8000,2025-06-01,\n",
    )
    write_file("lent.csv", "giver,receiver,limit,from,until\nBea,Cy,50000,2026-03-01,2026-03-31\n")
    write_file("related.csv", "supplier,related_to,reason\nAcme,Apex,same owner\n")
    scene()
  })
}

fn refusal(message: Str) -> CommandResult {
  CommandResult { exit_code: 2, stderr: "splitcheck: {message}\n" }
}

test "the options decide what's close enough" with scenarios {
  with_orders(split, () => {
    expect run_command("{all_files} --window 3 --similarity 66").exit_code == 1
    expect run_command("{all_files} --window 2").exit_code == 0
    expect run_command("{all_files} --similarity 67").exit_code == 0
    expect run_command("orders.csv --limits limits.csv").exit_code == 0
    expect run_command("{all_files} --similarity 101").exit_code == 2
    expect run_command("{all_files} --window -1").exit_code == 2
  })
}

test "an option that's given twice is refused, so that no file goes unread" with scenarios {
  (option, value) = each(
    ("--related", "other.csv"),
    ("--delegations", "other.csv"),
    ("--limits", "other.csv"),
    ("--window", "1"),
    ("--similarity", "100"),
  )
  with_orders(split, () => {
    write_file("other.csv", "supplier,related_to,reason,approver,giver,receiver,limit,from,until\n")
    expect run_command("{all_files} --window 14 --similarity 50 {option} {value}")
      == refusal("{option} was given twice (see --help)")
  })
}

test "a report that can't be written exits with 3" with scenarios {
  with_orders(split, () => {
    process = start_command(all_files)
    process.close_output()
    expect process.wait_for_exit(1m) == 3
  })
}

test "the report says what the model finds" with scenarios {
  var rng = random.new(2027), reports = ""
  with_orders("", () => {
    for round in 0..200 {
      var office = if round % 2 == 0 {
        model.draw_busy(edit rng)
      } else {
        model.draw_long(edit rng)
      }

      office.drop_rival_grades()
      for (name, text) in read_back.files(office) { write_file(name, text) }
      run = run_command("{all_files} --window {office.window}")
      exit_code = read_back.check(run.stdout, office)
      expect run.exit_code == exit_code and run.stderr == ""
      reports.add(run.stdout)
    }
  })

  phrases = [
    "FLAGGED 2",
    "CLEARED 2",
    "RECURRING 2",
    "in full",
    "up to",
    "had no limit",
    "LEFTOVER 2",
    "of FLAGGED 2",
    "of RECURRING 2",
    "which one of their",
    "more than any of their",
  ]
  for phrase in phrases { expect reports.count(phrase) >= 10 }
}

const junior_and_senior =
  "approver,limit,from,until\nAnn,5000.00,2025-01-01,\nBea,50000.00,2025-01-01,\n"

const contract_header = "id,supplier,project,ceiling,from,until,approver,signed\n"
const under_contracts = "orders.csv --limits limits.csv --contracts contracts.csv"

// The orders have a contract column. Ann and Cy may approve 5,000, and Bea 50,000.
fn with_contracts(orders: Str, contracts: Str, scene: fn()) {
  with_orders("", () => {
    write_file("orders.csv", order_header.replace("\n", ",contract\n") + orders)
    write_file("contracts.csv", contract_header + contracts)
    write_file("limits.csv", junior_and_senior + "Cy,5000.00,2025-01-01,\n")
    scene()
  })
}

test "two tables of contracts are refused" with scenarios {
  with_contracts("", "", () => {
    expect run_command("{under_contracts} --contracts contracts.csv")
      == refusal("--contracts was given twice (see --help)")
  })
}

// Reads back the reports of 200 drawn offices, and returns them all.
fn checked_reports(draw: fn(edit random.Rng) -> model.Office) -> Text {
  var rng = random.new(2027), reports = ""
  with_orders("", () => {
    for _ in 0..200 {
      var office = draw(edit rng)
      office.drop_rival_grades()
      for (name, text) in read_back.files(office) { write_file(name, text) }
      run = run_command("{all_files} --contracts contracts.csv --window {office.window}")
      expect run.exit_code == read_back.check(run.stdout, office) and run.stderr == ""
      reports.add(run.stdout)
    }
  })

  reports
}

test "the report says what the model finds of contracts" with scenarios {
  reports = checked_reports(model.draw_with_deals)
  phrases = [
    "of CONTRACT 2",
    "With C10, C",
    "Project: any",
    "Honored, with",
    "contract not honored",
    "another supplier",
    "another project",
    "outside its period",
    "before it was signed",
    "over the ceiling",
  ]
  for phrase in phrases { expect reports.count(phrase) >= 10 }
}

test "the report says what the model finds of contracts with no ceiling or no end" with scenarios {
  reports = checked_reports(model.draw_with_blanks)
  phrases = [
    "no ceiling (from",
    "no ceiling (2026",
    "Signed close to C10, C",
    "With C",
    "Honored.",
    "outside its period",
    "over the ceiling",
    "over the signer's authority",
  ]
  for phrase in phrases { expect reports.count(phrase) >= 10 }
}

const full_names =
  "approver,limit,from,until\nAnn Lee,5000.00,2025-01-01,\nBea Ortiz,50000.00,2025-01-01,\n"
