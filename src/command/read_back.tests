// Writes an office as the auditor's files, and reads the printed report back against the model. It
// formats numbers itself, and uses nothing of report.stet.
import ../model { Leftover, Loan, Office, Person, Use }
import ../samples

fn date(day: Int) -> Text { "{samples.day(day)}" }
fn money(cents: Int) -> Text { "{(cents / 100).with_commas()}.{(cents % 100).zero_pad(2)}" }
fn cell(cents: Int) -> Text { money(cents).replace(",", "") }
fn id(index: Int) -> Text { index.zero_pad(3) }

// As text, C10 comes before C9.
fn deal_id(at: Int) -> Text { "C{at + 8}" }

fn project(is_refit: Bool) -> Text {
  if is_refit { "Refit" } else { "Zoo" }
}

// Each file's name and text.
pub fn files(office: Office) -> List<(Text, Text)> {
  var orders = "id,date,supplier,project,description,amount,approver,contract\n"
  for index, p in office.purchases {
    orders.add("{id(index)},{date(p.day)},{p.vendor.name},{project(p.is_refit)},{p.goods.text},")
    cited = office.cited(index).map(at => deal_id(at)) else ""
    orders.add("{cell(p.cents.value)},{p.approver.name},{cited}\n")
  }

  var limits = "approver,limit,from,until\n"
  for grade in office.grades {
    until = grade.days.map(days => date(grade.from + days)) else ""
    limits.add("{grade.holder.name},{cell(grade.cents.value)},{date(grade.from)},{until}\n")
  }

  var lent = "giver,receiver,limit,from,until\n"
  for loan in office.loans {
    cap = loan.cap.map(cents => cell(cents.value)) else ""
    lent.add("{loan.giver.name},{loan.receiver.name},{cap},")
    lent.add("{date(loan.from)},{date(loan.from + loan.days)}\n")
  }

  var deals = "id,supplier,project,ceiling,from,until,approver,signed\n"
  for at, deal in office.deals {
    name = deal.is_refit.map(is_refit => project(is_refit)) else ""
    ceiling = deal.ceiling.map(cents => cell(cents.value)) else ""
    until = deal.days.map(days => date(deal.from + days)) else ""
    deals.add("{deal_id(at)},{deal.vendor.name},{name},{ceiling},{date(deal.from)},")
    deals.add("{until},{deal.approver.name},{date(deal.signed)}\n")
  }

  [
    ("orders.csv", orders),
    ("limits.csv", limits),
    ("delegations.csv", lent),
    ("contracts.csv", deals),
  ]
}

// A section's lines, without their indents, and with two spaces between a table's cells.
type Section = List<Text>

fn read_section(text: Str) -> Section {
  text.lines().map(line => {
    line.split_text("  ").map(part => part.trim()).filter(part => part != "").join("  ")
  })
}

fn read_ids(text: Str) -> List<Int> {
  text.split_text(", ").map(each => each.to_int() else panic("ids are numbers"))
}

fn headline(title: Str, number: Int, members: [Int], office: Office) -> Text {
  "{title} {number}: {members.size.with_noun("order", "orders")} totaling {money(office.total(members))}"
}

// Returns the exit code that goes with the report, which has --contracts if the office has deals.
pub fn check(report: Str, office: Office) -> Int {
  var sections: List<Section> = report.split_text("\n\n").map(text => read_section(text))
  recurring = sections.filter(section => section[0].starts_with("RECURRING"))
  patterns = recurring.map(section => read_ids(section[4].trim_prefix("Orders: ")))
  uses = office.uses()
  set_aside = patterns.flat_map(members => members) + uses.flat_map(use => use.covered)
  groups = model.expected_groups(office, set_aside)
  flagged = groups.count(group => group.signer is none)
  leftovers = model.expected_leftovers(office, set_aside)
  needed = leftovers.count(group => group.needed_higher_approval)

  var summary: List<Text> = [
    "Checked {office.purchases.size} orders.",
    "Groups flagged: {flagged}",
    "Groups cleared by a delegation or a senior signature: {groups.size - flagged}",
    "Recurring patterns set aside: {patterns.size}",
  ]
  if leftovers.size > 0 {
    summary.push("Leftover groups: {leftovers.size} ({needed} needed higher approval)")
  }

  deals = List.filled_by(uses.size, at => Int(at)).sorted_by(at => {
    (office.is_honored(at) and uses[at].refused.is_empty(), deal_id(at))
  })

  not_honored = deals.count(at => not office.is_honored(at))
  not_covered = uses.sum(use => use.refused.size)
  if deals.size > 0 {
    summary.push(
      "Contracts: {deals.size} ({not_honored} not honored, {not_covered.with_noun("order", "orders")} not covered)"
    )
  }

  expect sections[0] == summary
  expect sections.size == 1 + groups.size + leftovers.size + patterns.size + deals.size
  for number, at in deals {
    section = sections[sections.size - deals.size + number]
    expect section[0] == headline("CONTRACT", number + 1, uses[at].covered, office)
    check_deal(section, at, office)
    expect section[5..] == deal_outcome(at, uses[at], office)
  }

  // The leftover sections follow the flagged ones, and are taken out once they've been read.
  for at, group in leftovers {
    section = sections.remove(1 + flagged)
    expect section[0] == headline("LEFTOVER", at + 1, group.members, office)
    check_leftover(section, group, title_of(group.partner, sections), office)
  }

  // Equal totals may come in any order, so each section's first order says which group it is.
  var unseen = copy groups, ranks = List<(Bool, Int)>()
  for at, section in sections[1..1 + groups.size] {
    found = unseen.find_where(group => section[3].starts_with(id(group.members[0])))
    group = unseen.remove(found else panic("the model has no such group: {section[3]}"))
    ranks.push((group.signer is not none, -group.total))
    if group.signer is some(signer) {
      p = office.purchases[signer]
      expect section[0] == headline("CLEARED", at + 1 - flagged, group.members, office)
      expect section[1]
        == "{p.approver.name} approved {id(signer)} on {date(p.day)} with authority for {money(office.authority(signer))}."
    } else {
      highest =
        group.members.map(index => office.authority(index)).max() else panic("a group has orders")
      expect section[0] == headline("FLAGGED", at + 1, group.members, office)
      expect section[1]
        == "That is {money(group.total - highest)} more than any of its approvers could approve."
    }

    check_evidence(section[2..], group.members, reasons(group.members, office), office)
  }

  expect ranks.is_sorted() and patterns.map(members => -office.total(members)).is_sorted()
  for at, members in patterns {
    expect sections[1 + groups.size + at][..4] == pattern_lines(at + 1, members, office)
  }

  if flagged + needed + not_honored + not_covered > 0 { 1 } else { 0 }
}

// The title of the section that has this order in its table or in its list.
fn title_of(index: Int, sections: [Section]) -> Text {
  home = sections.first_where(section => section.any(line => {
    line.starts_with("{id(index)}  ")
      or (line.strip_prefix("Orders: ") is some(ids) and read_ids(ids).has(index))
  })) else panic("no section has {id(index)}")

  home[0].cut(':').0
}

fn check_leftover(section: Section, group: Leftover, home: Str, office: Office) {
  p = office.purchases[group.partner]
  expect section[1]
    == "Beside {id(group.partner)} of {home}: {money(p.cents.value)} on {date(p.day)}, approved by {p.approver.name} with authority for {money(office.authority(group.partner))}."

  together = [group.partner] + group.members
  total = office.total(together)
  highest = together.map(index => office.authority(index)).max() else panic("a group has orders")
  expect section[2]
    == if group.needed_higher_approval {
      "Together they total {money(total)}, which is {money(total - highest)} more than any of their approvers could approve."
    } else {
      "Together they total {money(total)}, which one of their approvers could approve."
    }

  furthest = together.map(index => (office.purchases[index].day - p.day).abs()).max()
    else panic("a group has orders")
  var why = reasons(together, office)
  timing = if furthest == 0 {
    "the same day"
  } else {
    "at most {furthest.with_noun("day", "days")} from {id(group.partner)}"
  }

  why[1] = "Time: {timing} (the window is {office.window.with_noun("day", "days")})"
  check_evidence(section[3..], group.members, why, office)
}

fn check_deal(section: Section, at: Int, office: Office) {
  deal = office.deals[at]
  authority = office.deal_authority(at)
  extent = deal.ceiling.map(cents => "up to {money(cents.value)}") else "no ceiling"
  period = deal.days.map(days => "{date(deal.from)} to {date(deal.from + days)}")
    else "from {date(deal.from)}"
  expect section[1..4] == [
    "{deal_id(at)} with {deal.vendor.name}, {extent} ({period})",
    "Project: {deal.is_refit.map(is_refit => project(is_refit)) else "any"}",
    "{deal.approver.name} signed it on {date(deal.signed)} with authority for {money(authority)}.",
  ]
  source = section[4].strip_prefix("Authority held that day: ") else panic("no source is given")
  check_source(source, deal.approver, deal.signed, authority, office)
}

fn deal_outcome(at: Int, use: Use, office: Office) -> List<Text> {
  var lines = List<Text>()
  ceiling = office.deals[at].ceiling
  together = if ceiling is none { office.deals_near(at) } else { office.deals_with(at) }
  if together.size > 1 {
    names = together.filter(other => other != at).map(other => deal_id(other)).sorted().join(", ")
    sum = office.sum_with(at)
    highest = together.map(each => office.deal_authority(each)).max() else panic("it has deals")
    lines.push(
      if ceiling is none {
        "Signed close to {names}."
      } else if sum > highest {
        "With {names} it totals {money(sum)}, which is {money(sum - highest)} more than any of their approvers could approve."
      } else {
        "With {names} it totals {money(sum)}, which one of their approvers could approve."
      }
    )
  }

  left =
    ceiling.map(cents => ", with {money(cents.value - office.total(use.covered))} left") else ""
  lines.push(if office.is_honored(at) { "Honored{left}." } else { "Not honored." })
  if use.covered.size > 0 {
    lines.push("Orders: {use.covered.map(index => id(index)).join(", ")}")
  }

  if use.refused.size > 0 { lines.push("Not covered:") }
  for (index, reason) in use.refused {
    p = office.purchases[index]
    lines.push("{id(index)}: {money(p.cents.value)} on {date(p.day)}, {reason}")
  }

  lines
}

fn pattern_lines(number: Int, members: [Int], office: Office) -> List<Text> {
  days = members.map(index => office.purchases[index].day)
  gaps = List.filled_by(min(9, days.size - 1), at => days[at + 1] - days[at]).sorted()
  first = office.purchases[members[0]]
  [
    headline("RECURRING", number, members, office),
    "About every {gaps[gaps.size / 2].with_noun("day", "days")} from {date(days[0])} to {date(days[days.size - 1])}",
    "Like {id(members[0])}: {first.goods.text}, from {first.vendor.name}, for {money(first.cents.value)}",
    "Project: {project(first.is_refit)}",
  ]
}

fn check_evidence(lines: [Text], members: [Int], why: [Text], office: Office) {
  expect lines[0] == "Order  Date  Amount  Approver  Authority  Supplier  Description"
  for at, index in members {
    p = office.purchases[index]
    expect lines[1 + at].split_text("  ").map(part => "{part}") == [
      id(index),
      date(p.day),
      money(p.cents.value),
      p.approver.name,
      money(office.authority(index)),
      p.vendor.name,
      p.goods.text,
    ]
  }

  expect lines[1 + members.size] == "Authority held that day:"
  var explained = List<Int>()
  for line in lines[2 + members.size..lines.size - 5] {
    (ids, some(source)) = line.cut_text(": ") else panic("not a source of authority: {line}")
    for index in read_ids(ids) {
      p = office.purchases[index]
      check_source(source, p.approver, p.day, office.authority(index), office)
      explained.push(index)
    }
  }

  expect explained.sorted() == members.sorted()
  expect lines[lines.size - 5..] == why
}

// The source is the limit that someone held that day, and then delegations in force that lead from
// them to the approver, and leave just the authority that the report shows.
fn check_source(source: Str, approver: Person, day: Int, authority: Int, office: Office) {
  steps = source.split_text(", delegated to ").list()
  var holder = Person.all.first_where(person => steps[0].starts_with(person.name))
    else panic("nobody is named in {source}")
  var amount = model.own_limit(office, holder, day)
  in_force = office.grades
    .filter(
      grade => grade.holder == holder and grade.from <= day <= grade.from + (grade.days else day)
    )
    .max_by(grade => grade.from)
  expect steps[0]
    == if in_force is some(grade) {
      "{holder.name}'s own limit of {money(amount)} (from {date(grade.from)})"
    } else {
      "{holder.name} had no limit in force"
    }

  for step in steps[1..] {
    loan = office.loans.first_where(each => each.giver == holder and describe(each) == step)
      else panic("{holder.name} made no delegation to {step}")
    expect loan.from <= day <= loan.from + loan.days
    amount = min(amount, loan.cap?.value else amount)
    holder = loan.receiver
  }

  expect holder == approver and amount == authority
}

fn describe(loan: Loan) -> Text {
  extent = if loan.cap is some(cap) { "up to {money(cap.value)}" } else { "in full" }
  "{loan.receiver.name} {extent} ({date(loan.from)} to {date(loan.from + loan.days)})"
}

fn reasons(members: [Int], office: Office) -> List<Text> {
  purchases = members.map(index => office.purchases[index])
  first = purchases[0]
  span = purchases[purchases.size - 1].day - first.day
  timing = if span == 0 {
    "the same day"
  } else {
    "{span.with_noun("day", "days")} from first to last"
  }

  similarity = if purchases.all(p => p.goods == first.goods) { 100 } else { 66 }
  [
    "Grouped because:",
    "Time: {timing} (the window is {office.window.with_noun("day", "days")})",
    "Project: {project(first.is_refit)}, for every order",
    "Description: each is at least {similarity}% like that of {id(members[0])} (50% is needed)",
    if purchases.all(p => p.vendor == first.vendor) {
      "Supplier: {first.vendor.name}, for every order"
    } else {
      "Supplier: Acme is related to Apex (same owner)"
    },
  ]
}
