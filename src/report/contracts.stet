// Writes a contract's section.
part of report

// `citing` are the orders that cite the contract, whether or not it covers them.
fn contract_section(
  title: Str,
  standing: Standing,
  citing: [Entry],
  all: [Standing],
  limits: Limits,
) -> Text {
  covered = citing.filter(entry => entry.is_covered())
  total = covered.sum(entry => entry.order.amount)
  var lines: List<Text> = [
    "{title}: {covered.size.with_noun("order", "orders")} totaling {money(total)}",
  ]
  lines.append(contract_terms(standing, all, limits))
  if not standing.is_honored() {
    lines.push("  Not honored.")
  } else if standing.contract.ceiling is some(ceiling) {
    lines.push("  Honored, with {money(ceiling - total)} left.")
  } else {
    lines.push("  Honored.")
  }

  if not covered.is_empty() { lines.push("  Orders: {ids(covered)}") }
  if covered.size < citing.size { lines.push("  Not covered:") }
  for entry in citing {
    if entry.cover is :not_covered(reason) {
      order = entry.order
      lines.push("    {order.id}: {money(order.amount)} on {order.date}, {reason.text}")
    }
  }

  section(lines)
}

fn contract_terms(standing: Standing, all: [Standing], limits: Limits) -> List<Text> {
  Standing { contract, authority, neighbors } = standing
  extent = if contract.ceiling is some(ceiling) { "up to {money(ceiling)}" } else { "no ceiling" }
  period = if contract.until is some(until) {
    "{contract.from} to {until}"
  } else {
    "from {contract.from}"
  }

  var lines: List<Text> = [
    "  {contract.id} with {contract.supplier}, {extent} ({period})",
    "  Project: {if contract.is_for_any_project() { "any" } else { contract.project.written }}",
    "  {contract.approver.written} signed it on {contract.signed} with authority for {money(authority.amount)}.",
    "  Authority held that day: {authority_source(authority, contract.approver, contract.signed, limits)}",
  ]
  match neighbors {
    :added(sum) => if not sum.others.is_empty() {
      lines.push(
        "  With {contract_ids(sum.others, all)} it totals {money(sum.total)}, which {outcome(sum.total, sum.highest_authority)}."
      )
    }
    :close(others) => if not others.is_empty() {
      lines.push("  Signed close to {contract_ids(others, all)}.")
    }
  }

  lines
}

fn contract_ids(positions: [Size], all: [Standing]) -> Text {
  positions.map(at => all[at].contract.id[..]).join(", ")
}
