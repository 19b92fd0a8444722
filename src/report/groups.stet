// Writes the section of each kind of group.
part of report

// The count and the total in a section's heading are those of the orders that it lists.
spec fn adds_up(group: Group, members: [Entry]) -> Bool {
  group.members.size == members.size
    and group.total.units == members.sum(entry => entry.order.amount.units)
}

fn flagged_section(title: Str, group: Group, members: [Entry], context: Context) -> Text {
  proved require adds_up(group, members)
  proved require every entry in members { entry.authority.amount < group.total }

  highest = highest_authority(members)
  section(
    [
      "{title}: {size_and_total(group)}",
      "  That is {money(group.total - highest)} more than any of its approvers could approve.",
    ] + evidence(members, reasons(members, time_spanned(members), context), context)
  )
}

// `home` is the title of the partner's section.
fn leftover_section(
  title: Str,
  group: Group,
  members: [Entry],
  partner: Entry,
  home: Str,
  context: Context,
) -> Text {
  proved require adds_up(group, members)
  proved require (group.verdict is :leftover(_, true)) == every entry in [partner] + members {
    entry.authority.amount.units < partner.order.amount.units + group.total.units
  }

  order = partner.order
  together = [partner] + members
  total = order.amount + group.total
  section(
    [
      "{title}: {size_and_total(group)}",
      "  Beside {order.id} of {home}: {money(order.amount)} on {order.date}, approved by {order.approver.written} with authority for {money(partner.authority.amount)}.",
      "  Together they total {money(total)}, which {outcome(total, highest_authority(together))}.",
    ] + evidence(members, reasons(together, time_from(partner, members), context), context)
  )
}

fn cleared_section(
  title: Str,
  group: Group,
  members: [Entry],
  signer: Entry,
  context: Context,
) -> Text {
  proved require adds_up(group, members), signer.authority.amount >= group.total

  order = signer.order
  section(
    [
      "{title}: {size_and_total(group)}",
      "  {order.approver.written} approved {order.id} on {order.date} with authority for {money(signer.authority.amount)}.",
    ] + evidence(members, reasons(members, time_spanned(members), context), context)
  )
}

fn recurring_section(title: Str, group: Group, members: [Entry], pace: Pace) -> Text {
  proved require adds_up(group, members)

  first = members[0].order
  last = members[members.size - 1].order
  section([
    "{title}: {size_and_total(group)}",
    "  About every {pace.days.with_noun("day", "days")} from {first.date} to {last.date}",
    "  Like {first.id}: {first.description}, from {first.supplier}, for {money(first.amount)}",
    "  Project: {project_name(first)}",
    "  Orders: {ids(members)}",
  ])
}

fn size_and_total(group: Group) -> Text {
  "{group.members.size.with_noun("order", "orders")} totaling {money(group.total)}"
}

fn highest_authority(members: [Entry]) -> Money {
  members.map(entry => entry.authority.amount).max() else panic("a group has orders")
}
