// Finds the groups of orders whose total needed higher approval.
import ./authority { Powers }
import ./entries { Closeness, Entry }
import ./findings { Findings }
import ./records { Order }
import ./recurring
import ./suppliers { Suppliers }

pub fn run(
  orders: [Order],
  powers: Powers,
  suppliers: Suppliers,
  closeness: Closeness,
) -> Findings {
  var findings = Findings(entries.prepare(orders, powers, suppliers))
  for pattern in recurring.patterns(findings.entries) {
    findings.add(pattern.members, :recurring(pattern.gap_days))
  }

  flag_splits(edit findings, closeness)
  findings
}

// Tries each order in turn as the first of a group. A group that isn't flagged leaves its orders
// free, so that an early, innocent order can't cut a later split in two.
fn flag_splits(edit findings: Findings, closeness: Closeness) {
  var cleared_firsts = List<Size>()
  for first in 0..findings.entries.size {
    members = gather(findings, first, closeness)
    if members.size < 2 { continue }
    if authorized_member(findings, members) is not none
        or is_part_of_cleared(findings.entries, members, cleared_firsts, closeness) {
      cleared_firsts.push(first)
    } else {
      findings.add(members, :flagged)
    }
  }
}

// The order at `first` and the later ones that join it, leaving out any that's already in a group.
fn gather(findings: Findings, first: Size, closeness: Closeness) -> List<Size> {
  if findings.is_grouped[first] { return [] }
  all = findings.entries
  var members: List<Size> = [first]
  for later in first + 1..all.size {
    if not closeness.reaches(all[first], all[later]) { break }
    if not findings.is_grouped[later] and closeness.joins(all[first], all[later]) {
      members.push(later)
    }
  }

  members
}

// The first of the orders whose approver had authority, that day, for the total of them all.
fn authorized_member(findings: Findings, members: [Size]) -> Size? {
  total = findings.total(members)
  members.first_where(member => findings.entries[member].authority.amount >= total)
}

// What's left of a properly approved group isn't flagged just because the senior signed first.
fn is_part_of_cleared(
  all: [Entry],
  members: [Size],
  cleared_firsts: [Size],
  closeness: Closeness,
) -> Bool {
  last = all[members[members.size - 1]]
  for first in reverse cleared_firsts {
    if not closeness.reaches(all[first], last) { break }
    if members.all(member => closeness.joins(all[first], all[member])) { return true }
  }

  false
}
