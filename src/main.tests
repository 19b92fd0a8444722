// These tests run the real main on a simulated machine.
import server/scenarios { CommandResult, run_command, write_file }

const order_header = "id,date,supplier,project,description,amount,approver\n"

fn with_tool(scene: fn()) { scenarios.run(main, autostart: false, scene) }

fn refusal(message: Str) -> CommandResult {
  CommandResult { exit_code: 2, stderr: "splitcheck: {message}\n" }
}

test "bad input stops the audit, and names the file and the line" with scenarios {
  with_tool(() => {
    expect run_command("orders.csv") == refusal("orders.csv: no such file or folder")
    write_file("orders.csv", order_header + "1,2026-03-02,Acme,P,Chairs,,Ann\n")
    expect run_command("orders.csv") == refusal("orders.csv, line 2: amount is blank")
  })
}
