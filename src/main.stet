// The command: it reads the auditor's files, and prints the report.
import cli
import io
import system
import ./input
import ./sheet { BadRow }

// Finds purchase orders that together exceed their approvers' authority.
data Options {
  orders: cli.File,  // CSV: id, date, supplier, project, description, amount, approver
}

Options is cli.Cli { orders as "ORDERS" }

data BadInput { message: Text }

fn load<T: Owned>(file: cli.File, parse: fn(Str) -> T fails BadRow) -> T {
  text = io.read_text(file.path()) catch e { fail BadInput { message: "{e.unquoted()}" } }
  parse(text) catch e {
    fail BadInput { message: "{file.path()}, line {e.line}: {e.problem}" }
  }
}

fn main() -> u8 {
  options = cli.read<Options>("splitcheck") catch e { return cli.report(e) }
  orders = load(options.orders, input.read_orders) catch e {
    return io.report(2, "splitcheck: {system.unquoted_line(e.message)}")
  }

  Console.print("Read {orders.size.with_noun("order", "orders")}.")
  0
}
