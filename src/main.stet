// The command: it reads the auditor's files, and prints the report.
import cli
import io
import system
import ./audit
import ./authority { Powers }
import ./entries { Closeness, Days }
import ./input
import ./limits { Limits }
import ./report
import ./sheet { BadRow }
import ./suppliers { Suppliers }
import ./wording { Percent }

// Finds purchase orders that together exceed their approvers' authority.
// Exits with 1 if a group needed higher approval, a contract isn't honored or an order isn't
// covered by the one that it cites, 0 if none of those is so, and 2 if the input can't be read.
data Options {
  orders: cli.File,  // CSV: id, date, supplier, project, description, amount, approver[, contract]
  limits: cli.File,  // CSV: approver, limit, from, until
  delegations: cli.File?,  // CSV: giver, receiver, limit, from, until
  related: cli.File?,  // CSV: supplier, related_to, reason
  contracts: cli.File?,  // CSV: id, supplier, project, ceiling, from, until, approver, signed
  window: Days = 14,  // the most days from a group's first order to its last
  similarity: Percent = 50,  // the share of words that descriptions must have in common
}

Options is cli.Cli {
  orders as "ORDERS", window as "--window DAYS", similarity as "--similarity PERCENT"
}

data BadInput { message: Text }

fn load<T: Owned>(file: cli.File?, parse: fn(Str) -> List<T> fails BadRow) -> List<T> {
  path = file?.path() else return []
  text = io.read_text(path) catch e { fail BadInput { message: "{e.unquoted()}" } }
  parse(text) catch e {
    fail BadInput { message: "{path}, line {e.line}: {e.problem}" }
  }
}

fn check(options: Options) -> u8 {
  // What's printed is the report of this audit, and there's none if a file was refused.
  claim before io.write_stdout(printed) {
    sheet.each_row never failed
      and last report.write(reported, _) returned text
      and printed == text.bytes
      and last audit.run returned found
      and identical(reported, found)
  }

  // The exit code is 1 if a group was flagged, a leftover one needed higher approval, a contract
  // isn't honored or an order isn't covered by the one that it cites, or else 0.
  claim if succeeds and result != 3 {
    io.write_stdout returned _
      and last audit.run returned found
      and result == Int(
        found.groups.any(group => group.verdict is :flagged | :leftover(_, true))
          or found.contracts.any(standing => not standing.is_honored())
          or found.entries.any(entry => entry.cover is :not_covered(_))
      )
  }

  has_contracts = options.contracts is not none
  contracts = load(options.contracts, input.read_contracts)
  orders = load(options.orders, text => {
    input.read_orders(text, if has_contracts { contracts[..] } else { none })
  })

  powers = Powers {
    limits: Limits(load(options.limits, input.read_limits)),
    delegations: load(options.delegations, input.read_delegations),
  }

  related = Suppliers(load(options.related, input.read_relations))
  closeness = Closeness { window_days: options.window, min_similarity: options.similarity }

  findings = audit.run(orders, contracts, powers, related, closeness)
  context = report.Context { limits: powers.limits, suppliers: related, closeness, has_contracts }
  text = report.write(findings, context)
  io.write_stdout(text) catch e {
    return io.report(3, "splitcheck: the report is incomplete: {e}")
  }

  if findings.needs_attention() { 1 } else { 0 }
}

fn main() -> u8 {
  // Otherwise only the last of two tables would be read.
  options = cli.read<Options>("splitcheck", reject_repeats: true) catch e { return cli.report(e) }
  check(options) catch e {
    io.report(2, "splitcheck: {system.unquoted_line(e.message)}")
  }
}
