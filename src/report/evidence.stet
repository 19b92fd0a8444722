// Writes what backs up a group: its table of orders, their authority, and why they were grouped.
part of report

fn evidence(members: [Entry], why: [Text], context: Context) -> List<Text> {
  var lines = order_table(members)
  lines.push("  Authority held that day:")
  by_source = members.group_by(entry => {
    authority_source(entry.authority, entry.order.approver, entry.order.date, context.limits)
  })

  for source, holders in by_source { lines.push("    {ids(holders)}: {source}") }

  lines.push("  Grouped because:")
  for reason in why { lines.push("    {reason}") }
  lines
}

fn order_table(members: [Entry]) -> List<Text> {
  unicode.format_table(order_rows(members), [:left, :left, :right, :left, :right])
    .lines()
    .map(line => "    {line}")
}

fn order_rows(members: [Entry]) -> List<List<Text>> {
  // Each order has a row, with its own id, amount, approver and authority under those headings.
  claim result.size == members.size + 1 and every row in result { row.size == 7 }
  claim every column, heading in result[0] {
    every at, entry in members { fits(result[at + 1][column], heading, entry) }
  }

  var rows: List<List<Text>> = [
    ["Order", "Date", "Amount", "Approver", "Authority", "Supplier", "Description"],
  ]
  for entry in members {
    order = entry.order
    rows.push([
      order.id,
      "{order.date}",
      money(order.amount),
      order.approver.written,
      money(entry.authority.amount),
      order.supplier,
      order.description,
    ])
  }

  rows
}

spec fn fits(cell: Text, heading: Text, entry: Entry) -> Bool {
  (if heading == "Order" { cell == entry.order.id })
    and (if heading == "Amount" { cell == money(entry.order.amount) })
    and (if heading == "Approver" { cell == entry.order.approver.written })
    and (if heading == "Authority" { cell == money(entry.authority.amount) })
}

fn time_spanned(members: [Entry]) -> Text {
  span = members[0].days_until(members[members.size - 1])
  if span == 0 { "the same day" } else { "{span.with_noun("day", "days")} from first to last" }
}

fn time_from(partner: Entry, members: [Entry]) -> Text {
  furthest =
    members.map(entry => partner.days_until(entry).abs()).max() else panic("a group has orders")
  if furthest == 0 { return "the same day" }
  "at most {furthest.with_noun("day", "days")} from {partner.order.id}"
}

// Each of `members` was compared with the first.
fn reasons(members: [Entry], timing: Str, context: Context) -> List<Text> {
  first = members[0]
  similarity = members[1..].map(entry => first.wording.similarity(entry.wording)).min()
    else panic("a group has two orders or more")
  [
    "Time: {timing} (the window is {context.closeness.window_days.with_noun("day", "days")})",
    "Project: {project_name(first.order)}, for every order",
    if first.wording.stems.is_empty() and similarity == 100 {
      "Description: none says what was bought"
    } else {
      "Description: each is at least {similarity}% like that of {first.order.id} ({context.closeness.min_similarity}% is needed)"
    },
    "Supplier: {supplier_reason(members, context.suppliers)}",
  ]
}

fn supplier_reason(members: [Entry], related: Suppliers) -> Text {
  first = members[0].order.supplier
  var ties = Set<Text>()
  for entry in members {
    ties.extend(related.path(first, entry.order.supplier).map(tie => describe_relation(tie)))
  }

  if ties.is_empty() { "{first}, for every order" } else { ties.keys().join("; ") }
}

fn describe_relation(tie: Relation) -> Text {
  reason = if tie.reason.is_empty() { "" } else { " ({tie.reason})" }
  "{tie.supplier} is related to {tie.related_to}{reason}"
}
