// The pieces of text that several kinds of section share.
part of report

fn section(lines: [Text]) -> Text {
  // Names and descriptions come from the people being audited, who mustn't be able to forge a line.
  lines.map(line => printf.replace_control_chars(line) + "\n").join("")
}

fn money(amount: Money) -> Text { amount.text().with_commas() }

fn ids(members: [Entry]) -> Text { members.map(entry => entry.order.id).join(", ") }

fn project_name(order: Order) -> Text {
  if order.project.key.is_empty() { "none given" } else { order.project.written }
}

fn outcome(total: Money, highest: Money) -> Text {
  if total <= highest { return "one of their approvers could approve" }
  "is {money(total - highest)} more than any of their approvers could approve"
}

fn authority_source(authority: Authority, holder: Name, day: Date, limits: Limits) -> Text {
  chain = authority.chain
  origin = if chain.first() is some(link) { link.giver } else { holder }
  limit = limits.in_force(origin.key, day) else return "{origin.written} had no limit in force"
  var source = "{limit.holder.written}'s own limit of {money(limit.amount)} (from {limit.from})"
  for link in chain { source.add(", {describe_delegation(link)}") }
  source
}

fn describe_delegation(link: Delegation) -> Text {
  extent = if link.cap is some(cap) { "up to {money(cap)}" } else { "in full" }
  "delegated to {link.receiver.written} {extent} ({link.from} to {link.until})"
}
