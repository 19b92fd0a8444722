// Writes the findings for the auditor to read.
import printf
import unicode
import ./entries { Closeness, Entry }
import ./findings { Findings, Group }
import ./limits { Limits }
import ./records { Delegation, Money, Order, Relation }
import ./splits { clearances_are_true }
import ./suppliers { Suppliers }

// What the report needs to explain a group.
pub data Context { limits: read Limits, suppliers: read Suppliers, closeness: Closeness }

pub fn write(findings: Findings, context: Context) -> Text {
  proved require clearances_are_true(findings, context.closeness)

  Sections { flagged, cleared, recurring } = sections(findings, context)
  summary = section([
    "Checked {findings.entries.size.with_noun("order", "orders")}.",
    "Groups flagged: {flagged.size.with_commas()}",
    "Groups cleared by a delegation or a senior signature: {cleared.size.with_commas()}",
    "Recurring patterns set aside: {recurring.size.with_commas()}",
  ])
  ([summary] + flagged + cleared + recurring).join("\n")
}

data Sections { flagged: List<Text>, cleared: List<Text>, recurring: List<Text> }

fn sections(findings: Findings, context: Context) -> Sections {
  proved require clearances_are_true(findings, context.closeness)

  // There's a section for each group, of its own kind.
  claim result.flagged.size == findings.groups.count(group => group.verdict is :flagged)
  claim result.cleared.size == findings.groups.count(group => group.verdict is :cleared(_))
  claim result.recurring.size == findings.groups.count(group => group.verdict is :recurring(_))

  var flagged = List<Text>(), cleared = List<Text>(), recurring = List<Text>()

  // The largest sums come first.
  by_total = findings.groups.sorted_by(group => -group.total)
  for at, group in by_total {
    invariant flagged.size == by_total[..at].count(each => each.verdict is :flagged)
    invariant cleared.size == by_total[..at].count(each => each.verdict is :cleared(_))
    invariant recurring.size == by_total[..at].count(each => each.verdict is :recurring(_))

    members = group.members.map(member => findings.entries[member])
    match group.verdict {
      :flagged => flagged.push(flagged_section(flagged.size + 1, group, members, context))
      :cleared(signer) => cleared.push(
        cleared_section(cleared.size + 1, group, members, findings.entries[signer], context)
      )
      :recurring(gap_days) =>
        recurring.push(recurring_section(recurring.size + 1, group, members, gap_days))
    }
  }

  Sections { flagged, cleared, recurring }
}

// The count and the total in a section's heading are those of the orders that it lists.
spec fn adds_up(group: Group, members: [Entry]) -> Bool {
  group.members.size == members.size
    and group.total.units == members.sum(entry => entry.order.amount.units)
}

fn flagged_section(number: Int, group: Group, members: [Entry], context: Context) -> Text {
  proved require adds_up(group, members)
  proved require every entry in members { entry.authority.amount < group.total }

  highest = members.map(entry => entry.authority.amount).max() else panic("a group has orders")
  section(
    [
      "FLAGGED {number}: {size_and_total(group)}",
      "  That is {money(group.total - highest)} more than any of its approvers could approve.",
    ] + evidence(members, context)
  )
}

fn cleared_section(
  number: Int,
  group: Group,
  members: [Entry],
  signer: Entry,
  context: Context,
) -> Text {
  proved require adds_up(group, members), signer.authority.amount >= group.total

  order = signer.order
  section(
    [
      "CLEARED {number}: {size_and_total(group)}",
      "  {order.approver.written} approved {order.id} on {order.date} with authority for {money(signer.authority.amount)}.",
    ] + evidence(members, context)
  )
}

fn recurring_section(number: Int, group: Group, members: [Entry], gap_days: Int) -> Text {
  proved require adds_up(group, members)

  first = members[0].order
  last = members[members.size - 1].order
  section([
    "RECURRING {number}: {size_and_total(group)}",
    "  About every {gap_days.with_noun("day", "days")} from {first.date} to {last.date}",
    "  Like {first.id}: {first.description}, from {first.supplier}, for {money(first.amount)}",
    "  Project: {project_name(first)}",
    "  Orders: {ids(members)}",
  ])
}

fn section(lines: [Text]) -> Text {
  // Names and descriptions come from the people being audited, who mustn't be able to forge a line.
  lines.map(line => printf.replace_control_chars(line) + "\n").join("")
}

fn money(amount: Money) -> Text { amount.text().with_commas() }

fn ids(members: [Entry]) -> Text { members.map(entry => entry.order.id).join(", ") }

fn project_name(order: Order) -> Text {
  if order.project.key.is_empty() { "none given" } else { order.project.written }
}

fn size_and_total(group: Group) -> Text {
  "{group.members.size.with_noun("order", "orders")} totaling {money(group.total)}"
}

fn evidence(members: [Entry], context: Context) -> List<Text> {
  var lines = order_table(members)
  lines.push("  Authority held that day:")
  for source, holders in members.group_by(entry => authority_source(entry, context.limits)) {
    lines.push("    {ids(holders)}: {source}")
  }

  lines.push("  Grouped because:")
  for reason in reasons(members, context) { lines.push("    {reason}") }
  lines
}

fn order_table(members: [Entry]) -> List<Text> {
  unicode.format_table(order_rows(members), [:left, :left, :right, :left, :right])
    .lines()
    .map(line => "    {line}")
}

fn order_rows(members: [Entry]) -> List<List<Text>> {
  // Each order has a row, with its own id, amount, approver and authority under those headings.
  claim result.size == members.size + 1 and every row in result { row.size == 7 }
  claim every column, heading in result[0] {
    every at, entry in members { fits(result[at + 1][column], heading, entry) }
  }

  var rows: List<List<Text>> = [
    ["Order", "Date", "Amount", "Approver", "Authority", "Supplier", "Description"],
  ]
  for entry in members {
    order = entry.order
    rows.push([
      order.id,
      "{order.date}",
      money(order.amount),
      order.approver.written,
      money(entry.authority.amount),
      order.supplier,
      order.description,
    ])
  }

  rows
}

spec fn fits(cell: Text, heading: Text, entry: Entry) -> Bool {
  (if heading == "Order" { cell == entry.order.id })
    and (if heading == "Amount" { cell == money(entry.order.amount) })
    and (if heading == "Approver" { cell == entry.order.approver.written })
    and (if heading == "Authority" { cell == money(entry.authority.amount) })
}

fn authority_source(entry: Entry, limits: Limits) -> Text {
  chain = entry.authority.chain
  origin = if chain.first() is some(link) { link.giver } else { entry.order.approver }
  limit = limits.in_force(origin.key, entry.order.date)
    else return "{origin.written} had no limit in force"
  var source = "{limit.holder.written}'s own limit of {money(limit.amount)} (from {limit.from})"
  for link in chain { source.add(", {describe_delegation(link)}") }
  source
}

fn describe_delegation(link: Delegation) -> Text {
  extent = if link.cap is some(cap) { "up to {money(cap)}" } else { "in full" }
  "delegated to {link.receiver.written} {extent} ({link.from} to {link.until})"
}

fn reasons(members: [Entry], context: Context) -> List<Text> {
  first = members[0]
  span = first.days_until(members[members.size - 1])
  timing = if span == 0 {
    "the same day"
  } else {
    "{span.with_noun("day", "days")} from first to last"
  }

  similarity = members[1..].map(entry => first.wording.similarity(entry.wording)).min()
    else panic("a group has two orders or more")
  [
    "Time: {timing} (the window is {context.closeness.window_days.with_noun("day", "days")})",
    "Project: {project_name(first.order)}, for every order",
    if first.wording.stems.is_empty() and similarity == 100 {
      "Description: none says what was bought"
    } else {
      "Description: each is at least {similarity}% like that of {first.order.id} ({context.closeness.min_similarity}% is needed)"
    },
    "Supplier: {supplier_reason(members, context.suppliers)}",
  ]
}

fn supplier_reason(members: [Entry], related: Suppliers) -> Text {
  first = members[0].order.supplier
  var ties = Set<Text>()
  for entry in members {
    ties.extend(related.path(first, entry.order.supplier).map(tie => describe_relation(tie)))
  }

  if ties.is_empty() { "{first}, for every order" } else { ties.keys().join("; ") }
}

fn describe_relation(tie: Relation) -> Text {
  reason = if tie.reason.is_empty() { "" } else { " ({tie.reason})" }
  "{tie.supplier} is related to {tie.related_to}{reason}"
}
