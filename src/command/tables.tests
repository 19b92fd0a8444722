// Runs the real main on a simulated machine, with the tables that a test gives.
import server/scenarios { CommandResult, run_command, write_file }
import /src/main

pub const usual_limits = "Ann Lee,5000.00,2025-01-01,\nBea Ortiz,50000.00,2025-01-01,\n"

// Each file's rows, without its header. The orders have a contract column if there are contracts.
pub data Tables {
  orders: Text = "",
  limits: Text = usual_limits,
  delegations: Text? = none,
  related: Text? = none,
  contracts: Text? = none,
}

// Two orders that are flagged, from related suppliers. Cy's authority is all borrowed from Bea.
pub const split = Tables {
  orders: "1,2026-03-02,Acme,Refit,Laptops,4900,Ann Lee\n"
    + "2,2026-03-05,Apex,Refit,Laptop docks,4900.01,Cy Dunn\n",
  limits: "Ann Lee,5000,2026-01-01,\nBea Ortiz,8000,2025-06-01,\n",
  delegations: "Bea Ortiz,Cy Dunn,50000,2026-03-01,2026-03-31\n",
  related: "Acme,Apex,same owner\n",
}

// Each file's name and text.
pub fn Tables.files(self) -> List<(Text, Text)> {
  cites = if @contracts is none { "" } else { ",contract" }
  var files: List<(Text, Text)> = [
    ("orders.csv", "id,date,supplier,project,description,amount,approver{cites}\n{@orders}"),
    ("limits.csv", "approver,limit,from,until\n{@limits}"),
  ]
  if @delegations is some(rows) {
    files.push(("delegations.csv", "giver,receiver,limit,from,until\n{rows}"))
  }

  if @related is some(rows) {
    files.push(("related.csv", "supplier,related_to,reason\n{rows}"))
  }

  if @contracts is some(rows) {
    files.push(("contracts.csv", "id,supplier,project,ceiling,from,until,approver,signed\n{rows}"))
  }

  files
}

// The command line that names all of the files.
pub fn Tables.arguments(self) -> Text {
  options = @files()[1..].map(((name, _)) => "--{name.trim_suffix(".csv")} {name}")
  "orders.csv {options.join(" ")}"
}

// For a test that changes the files itself, or leaves some out of the command line.
pub fn with_tables(tables: Tables, scene: fn()) {
  scenarios.run(main.main, autostart: false, () => {
    for (name, text) in tables.files() { write_file(name, text) }
    scene()
  })
}

pub fn audit(tables: Tables, options: Str = "") -> CommandResult {
  var run = CommandResult {}
  with_tables(tables, () => { run = run_command("{tables.arguments()} {options}") })
  run
}

pub fn refusal(message: Str) -> CommandResult {
  CommandResult { exit_code: 2, stderr: "splitcheck: {message}\n" }
}
