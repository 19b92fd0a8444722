// Writes the findings for the auditor to read.
import printf
import time { Date }
import unicode
import ./authority { Authority }
import ./contracts { Standing }
import ./entries { Closeness, Entry }
import ./findings { Findings, Group, Verdict, cents }
import ./limits { Limits }
import ./pace { Pace }
import ./records { Delegation, Money, Name, Order, Relation }
import ./splits { clearances_are_true }
import ./suppliers { Suppliers }

// What the report needs to explain a group. `has_contracts` is true even for an empty table of
// them.
pub data Context {
  limits: read Limits,
  suppliers: read Suppliers,
  closeness: Closeness,
  has_contracts: Bool,
}

pub fn write(findings: Findings, context: Context) -> Text {
  proved require clearances_are_true(findings, context.closeness)

  Sections { flagged, leftover, cleared, recurring, contracts } = sections(findings, context)
  var summary: List<Text> = [
    "Checked {findings.entries.size.with_noun("order", "orders")}.",
    "Groups flagged: {flagged.size.with_commas()}",
    "Groups cleared by a delegation or a senior signature: {cleared.size.with_commas()}",
    "Recurring patterns set aside: {recurring.size.with_commas()}",
  ]
  if not leftover.is_empty() {
    needed = findings.groups.count(group => group.verdict is :leftover(_, true))
    summary.push(
      "Leftover groups: {leftover.size.with_commas()} ({needed.with_commas()} needed higher approval)"
    )
  }

  if context.has_contracts {
    not_honored = findings.contracts.count(standing => not standing.is_honored())
    not_covered = findings.entries.count(entry => entry.cover is :not_covered(_))
    summary.push(
      "Contracts: {contracts.size.with_commas()} ({not_honored.with_commas()} not honored, {not_covered.with_noun("order", "orders")} not covered)"
    )
  }

  ([section(summary)] + flagged + leftover + cleared + recurring + contracts).join("\n")
}

data Sections {
  flagged: List<Text>,
  leftover: List<Text>,
  cleared: List<Text>,
  recurring: List<Text>,
  contracts: List<Text>,
}

fn sections(findings: Findings, context: Context) -> Sections {
  proved require clearances_are_true(findings, context.closeness)

  // There's a section for each group, of its own kind.
  claim result.flagged.size == findings.groups.count(group => group.verdict is :flagged)
  claim result.leftover.size == findings.groups.count(group => group.verdict is :leftover(_, _))
  claim result.cleared.size == findings.groups.count(group => group.verdict is :cleared(_))
  claim result.recurring.size == findings.groups.count(group => group.verdict is :recurring(_))
  claim result.contracts.size == findings.contracts.size

  all = findings.entries
  groups = in_report_order(findings)
  titles = group_titles(groups)
  listings = contract_listings(findings)
  homes = home_titles(all, groups, titles, listings)

  var flagged = List<Text>(), leftover = List<Text>(), cleared = List<Text>()
  var recurring = List<Text>()
  for at, group in groups {
    invariant flagged.size == groups[..at].count(each => each.verdict is :flagged)
    invariant leftover.size == groups[..at].count(each => each.verdict is :leftover(_, _))
    invariant cleared.size == groups[..at].count(each => each.verdict is :cleared(_))
    invariant recurring.size == groups[..at].count(each => each.verdict is :recurring(_))

    title = titles[at]
    members = group.members.map(member => all[member])
    match group.verdict {
      :flagged => flagged.push(flagged_section(title, group, members, context))
      :leftover(partner, _) => {
        prove cents([partner] + group.members, all)
          == all[partner].order.amount.units + group.total.units
        leftover.push(
          leftover_section(title, group, members, all[partner], homes[partner], context)
        )
      }
      :cleared(signer) => cleared.push(cleared_section(title, group, members, all[signer], context))
      :recurring(pace) => recurring.push(recurring_section(title, group, members, pace))
    }
  }

  contracts = listings.map(listing => {
    standing = findings.contracts[listing.contract]
    citing = listing.citing.map(position => all[position])
    contract_section(listing.title, standing, citing, findings.contracts, context.limits)
  })

  Sections { flagged, leftover, cleared, recurring, contracts }
}

// Of each kind, the largest totals come first. Leftover groups with equal totals go by their first
// order, and the others stay as they were found.
fn in_report_order(findings: Findings) -> List<Group> {
  claim is_permutation(result, findings.groups)

  var groups = findings.groups.filter(group => group.verdict is not :leftover(_, _))
  var leftovers = findings.groups.filter(group => group.verdict is :leftover(_, _))
  groups.sort_by(group => -group.total)
  leftovers.sort_by(group => {
    first = findings.entries[group.members[0]].order
    (-group.total, first.date, first.id[..])
  })

  groups.append(leftovers)
  groups
}

// Each kind is numbered from 1.
fn group_titles(groups: [Group]) -> List<Text> {
  var counts = Map<Text, Int>()
  groups.map(group => {
    kind = kind_name(group.verdict)
    counts.increment(kind)
    "{kind} {counts[kind]}"
  })
}

fn kind_name(verdict: Verdict) -> Str {
  match verdict {
    :flagged => "FLAGGED"
    :leftover(_, _) => "LEFTOVER"
    :cleared(_) => "CLEARED"
    :recurring(_) => "RECURRING"
  }
}

// The section of the contract at the position `contract`. `citing` are the positions of the orders
// that cite it, whether or not it covers them.
type Listing { title: Text, contract: Size, citing: List<Size> }

// Those with something wrong come first. They're by id already, and the sort is stable.
fn contract_listings(findings: Findings) -> List<Listing> {
  claim result.size == findings.contracts.size

  all = findings.contracts
  citing = citing_orders(findings)
  is_clean = List.filled_by(all.size, at => {
    all[at].is_honored() and citing[at].all(position => findings.entries[position].is_covered())
  })

  in_order = List.filled_by(all.size, at => at).sorted_by(at => is_clean[at])
  List.filled_by(all.size, number => {
    contract = in_order[number]
    Listing { title: "CONTRACT {number + 1}", contract, citing: citing[contract] }
  })
}

// For each contract, the positions of the orders that cite it, by date and then by id.
fn citing_orders(findings: Findings) -> List<List<Size>> {
  claim result.size == findings.contracts.size
  claim every at, positions in result {
    every position, entry in findings.entries {
      positions.has(position) == (entry.order.contract == at)
    }
  }

  all = findings.entries
  var citing = List.filled(findings.contracts.size, List<Size>())
  for position, entry in all {
    invariant every at, positions in citing {
      every each, other in all {
        positions.has(each) == (each < position and other.order.contract == at)
      }
    }

    if entry.order.contract is some(cited) { citing[cited].push(position) }
  }

  citing.map(positions => {
    positions.sorted_by(position => (all[position].order.date, all[position].order.id[..]))
  })
}

// For each order that's in a group or covered, the title of its section.
fn home_titles(all: [Entry], groups: [Group], titles: [Text], listings: [Listing]) -> List<Str> {
  var homes: List<Str> = List.filled(all.size, "")
  for at, group in groups {
    for member in group.members { homes[member] = titles[at] }
  }

  for listing in listings {
    for position in listing.citing {
      if all[position].is_covered() { homes[position] = listing.title }
    }
  }

  homes
}

// The count and the total in a section's heading are those of the orders that it lists.
spec fn adds_up(group: Group, members: [Entry]) -> Bool {
  group.members.size == members.size
    and group.total.units == members.sum(entry => entry.order.amount.units)
}

fn flagged_section(title: Str, group: Group, members: [Entry], context: Context) -> Text {
  proved require adds_up(group, members)
  proved require every entry in members { entry.authority.amount < group.total }

  highest = highest_authority(members)
  section(
    [
      "{title}: {size_and_total(group)}",
      "  That is {money(group.total - highest)} more than any of its approvers could approve.",
    ] + evidence(members, reasons(members, time_spanned(members), context), context)
  )
}

// `home` is the title of the partner's section.
fn leftover_section(
  title: Str,
  group: Group,
  members: [Entry],
  partner: Entry,
  home: Str,
  context: Context,
) -> Text {
  proved require adds_up(group, members)
  proved require (group.verdict is :leftover(_, true)) == every entry in [partner] + members {
    entry.authority.amount.units < partner.order.amount.units + group.total.units
  }

  order = partner.order
  together = [partner] + members
  total = order.amount + group.total
  section(
    [
      "{title}: {size_and_total(group)}",
      "  Beside {order.id} of {home}: {money(order.amount)} on {order.date}, approved by {order.approver.written} with authority for {money(partner.authority.amount)}.",
      "  Together they total {money(total)}, which {outcome(total, highest_authority(together))}.",
    ] + evidence(members, reasons(together, time_from(partner, members), context), context)
  )
}

fn cleared_section(
  title: Str,
  group: Group,
  members: [Entry],
  signer: Entry,
  context: Context,
) -> Text {
  proved require adds_up(group, members), signer.authority.amount >= group.total

  order = signer.order
  section(
    [
      "{title}: {size_and_total(group)}",
      "  {order.approver.written} approved {order.id} on {order.date} with authority for {money(signer.authority.amount)}.",
    ] + evidence(members, reasons(members, time_spanned(members), context), context)
  )
}

fn recurring_section(title: Str, group: Group, members: [Entry], pace: Pace) -> Text {
  proved require adds_up(group, members)

  first = members[0].order
  last = members[members.size - 1].order
  section([
    "{title}: {size_and_total(group)}",
    "  About every {pace.days.with_noun("day", "days")} from {first.date} to {last.date}",
    "  Like {first.id}: {first.description}, from {first.supplier}, for {money(first.amount)}",
    "  Project: {project_name(first)}",
    "  Orders: {ids(members)}",
  ])
}

// `citing` are the orders that cite the contract, whether or not it covers them.
fn contract_section(
  title: Str,
  standing: Standing,
  citing: [Entry],
  all: [Standing],
  limits: Limits,
) -> Text {
  covered = citing.filter(entry => entry.is_covered())
  total = covered.sum(entry => entry.order.amount)
  var lines: List<Text> = [
    "{title}: {covered.size.with_noun("order", "orders")} totaling {money(total)}",
  ]
  lines.append(contract_terms(standing, all, limits))
  if not standing.is_honored() {
    lines.push("  Not honored.")
  } else if standing.contract.ceiling is some(ceiling) {
    lines.push("  Honored, with {money(ceiling - total)} left.")
  } else {
    lines.push("  Honored.")
  }

  if not covered.is_empty() { lines.push("  Orders: {ids(covered)}") }
  if covered.size < citing.size { lines.push("  Not covered:") }
  for entry in citing {
    if entry.cover is :not_covered(reason) {
      order = entry.order
      lines.push("    {order.id}: {money(order.amount)} on {order.date}, {reason.text}")
    }
  }

  section(lines)
}

fn contract_terms(standing: Standing, all: [Standing], limits: Limits) -> List<Text> {
  Standing { contract, authority, neighbors } = standing
  extent = if contract.ceiling is some(ceiling) { "up to {money(ceiling)}" } else { "no ceiling" }
  period = if contract.until is some(until) {
    "{contract.from} to {until}"
  } else {
    "from {contract.from}"
  }

  var lines: List<Text> = [
    "  {contract.id} with {contract.supplier}, {extent} ({period})",
    "  Project: {if contract.is_for_any_project() { "any" } else { contract.project.written }}",
    "  {contract.approver.written} signed it on {contract.signed} with authority for {money(authority.amount)}.",
    "  Authority held that day: {authority_source(authority, contract.approver, contract.signed, limits)}",
  ]
  match neighbors {
    :added(sum) => if not sum.others.is_empty() {
      lines.push(
        "  With {contract_ids(sum.others, all)} it totals {money(sum.total)}, which {outcome(sum.total, sum.highest_authority)}."
      )
    }
    :close(others) => if not others.is_empty() {
      lines.push("  Signed close to {contract_ids(others, all)}.")
    }
  }

  lines
}

fn contract_ids(positions: [Size], all: [Standing]) -> Text {
  positions.map(at => all[at].contract.id[..]).join(", ")
}

fn outcome(total: Money, highest: Money) -> Text {
  if total <= highest { return "one of their approvers could approve" }
  "is {money(total - highest)} more than any of their approvers could approve"
}

fn section(lines: [Text]) -> Text {
  // Names and descriptions come from the people being audited, who mustn't be able to forge a line.
  lines.map(line => printf.replace_control_chars(line) + "\n").join("")
}

fn money(amount: Money) -> Text { amount.text().with_commas() }

fn ids(members: [Entry]) -> Text { members.map(entry => entry.order.id).join(", ") }

fn project_name(order: Order) -> Text {
  if order.project.key.is_empty() { "none given" } else { order.project.written }
}

fn size_and_total(group: Group) -> Text {
  "{group.members.size.with_noun("order", "orders")} totaling {money(group.total)}"
}

fn highest_authority(members: [Entry]) -> Money {
  members.map(entry => entry.authority.amount).max() else panic("a group has orders")
}

fn evidence(members: [Entry], why: [Text], context: Context) -> List<Text> {
  var lines = order_table(members)
  lines.push("  Authority held that day:")
  by_source = members.group_by(entry => {
    authority_source(entry.authority, entry.order.approver, entry.order.date, context.limits)
  })

  for source, holders in by_source { lines.push("    {ids(holders)}: {source}") }

  lines.push("  Grouped because:")
  for reason in why { lines.push("    {reason}") }
  lines
}

fn order_table(members: [Entry]) -> List<Text> {
  unicode.format_table(order_rows(members), [:left, :left, :right, :left, :right])
    .lines()
    .map(line => "    {line}")
}

fn order_rows(members: [Entry]) -> List<List<Text>> {
  // Each order has a row, with its own id, amount, approver and authority under those headings.
  claim result.size == members.size + 1 and every row in result { row.size == 7 }
  claim every column, heading in result[0] {
    every at, entry in members { fits(result[at + 1][column], heading, entry) }
  }

  var rows: List<List<Text>> = [
    ["Order", "Date", "Amount", "Approver", "Authority", "Supplier", "Description"],
  ]
  for entry in members {
    order = entry.order
    rows.push([
      order.id,
      "{order.date}",
      money(order.amount),
      order.approver.written,
      money(entry.authority.amount),
      order.supplier,
      order.description,
    ])
  }

  rows
}

spec fn fits(cell: Text, heading: Text, entry: Entry) -> Bool {
  (if heading == "Order" { cell == entry.order.id })
    and (if heading == "Amount" { cell == money(entry.order.amount) })
    and (if heading == "Approver" { cell == entry.order.approver.written })
    and (if heading == "Authority" { cell == money(entry.authority.amount) })
}

fn authority_source(authority: Authority, holder: Name, day: Date, limits: Limits) -> Text {
  chain = authority.chain
  origin = if chain.first() is some(link) { link.giver } else { holder }
  limit = limits.in_force(origin.key, day) else return "{origin.written} had no limit in force"
  var source = "{limit.holder.written}'s own limit of {money(limit.amount)} (from {limit.from})"
  for link in chain { source.add(", {describe_delegation(link)}") }
  source
}

fn describe_delegation(link: Delegation) -> Text {
  extent = if link.cap is some(cap) { "up to {money(cap)}" } else { "in full" }
  "delegated to {link.receiver.written} {extent} ({link.from} to {link.until})"
}

fn time_spanned(members: [Entry]) -> Text {
  span = members[0].days_until(members[members.size - 1])
  if span == 0 { "the same day" } else { "{span.with_noun("day", "days")} from first to last" }
}

fn time_from(partner: Entry, members: [Entry]) -> Text {
  furthest =
    members.map(entry => partner.days_until(entry).abs()).max() else panic("a group has orders")
  if furthest == 0 { return "the same day" }
  "at most {furthest.with_noun("day", "days")} from {partner.order.id}"
}

// Each of `members` was compared with the first.
fn reasons(members: [Entry], timing: Str, context: Context) -> List<Text> {
  first = members[0]
  similarity = members[1..].map(entry => first.wording.similarity(entry.wording)).min()
    else panic("a group has two orders or more")
  [
    "Time: {timing} (the window is {context.closeness.window_days.with_noun("day", "days")})",
    "Project: {project_name(first.order)}, for every order",
    if first.wording.stems.is_empty() and similarity == 100 {
      "Description: none says what was bought"
    } else {
      "Description: each is at least {similarity}% like that of {first.order.id} ({context.closeness.min_similarity}% is needed)"
    },
    "Supplier: {supplier_reason(members, context.suppliers)}",
  ]
}

fn supplier_reason(members: [Entry], related: Suppliers) -> Text {
  first = members[0].order.supplier
  var ties = Set<Text>()
  for entry in members {
    ties.extend(related.path(first, entry.order.supplier).map(tie => describe_relation(tie)))
  }

  if ties.is_empty() { "{first}, for every order" } else { ties.keys().join("; ") }
}

fn describe_relation(tie: Relation) -> Text {
  reason = if tie.reason.is_empty() { "" } else { " ({tie.reason})" }
  "{tie.supplier} is related to {tie.related_to}{reason}"
}
