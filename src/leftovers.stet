// Finds the orders that are left beside a pattern or a flagged group, which took part of a split.
import time { Date }
import ./entries { Closeness, Entry }
import ./findings { Findings }

// This comes last, since it only looks at the orders that no other group took.
pub fn list(edit findings: Findings, closeness: Closeness) {
  for partner, members in by_partner(findings, closeness) {
    together = [partner] + members
    total = findings.total(together)
    if together.any(each => findings.entries[each].own_limit < total) {
      needed_higher_approval = together.all(each => findings.entries[each].authority.amount < total)
      findings.add(members, :leftover(partner, needed_higher_approval))
    }
  }
}

// The orders that are in no group, by the position of their partner, if they have one.
fn by_partner(findings: Findings, closeness: Closeness) -> Map<Size, List<Size>> {
  all = findings.entries
  candidates = possible_partners(findings)

  // The candidates in `from..to` are those within the window of the order at `position`.
  var found = Map<Size, List<Size>>(), from = 0, to = 0
  for position, entry in all {
    if findings.is_grouped[position] { continue }
    while to < candidates.size
        and (candidates[to] < position or closeness.reaches(entry, all[candidates[to]])) {
      to += 1
    }

    while from < to
        and candidates[from] < position
        and not closeness.reaches(all[candidates[from]], entry) {
      from += 1
    }

    if partner_among(candidates[from..to], entry, all, closeness) is some(partner) {
      found.get_or_insert(partner, []).push(position)
    }
  }

  found
}

// The project, the supplier family, the date, the number of words, and those of them that an
// ungrouped order has too. No ungrouped order is nearer to, or more like, one order than another
// with the same profile.
type Profile = (Text, Text, Date, Int, List<Text>)

// The positions of the flagged and recurring orders that could be chosen, in rising order. That's
// just the first of the largest with each profile. Otherwise every order beside a huge group would
// be compared with all of it.
fn possible_partners(findings: Findings) -> List<Size> {
  all = findings.entries
  var wanted = Set<Text>()
  for position, entry in all {
    if not findings.is_grouped[position] { wanted.extend(entry.wording.stems) }
  }

  var best = Map<Profile, Size>()
  for position in findings.flagged_or_recurring() {
    edit rival = best.get_or_insert(profile(all[position], wanted), position)
    if all[position].order.amount > all[rival].order.amount { rival = position }
  }

  best.values().sorted()
}

fn profile(entry: Entry, wanted: Set<Text>) -> Profile {
  stems = entry.wording.stems
  shared = stems.filter(stem => wanted.has(stem))
  (entry.order.project.key, entry.family, entry.order.date, stems.size, shared)
}

// The largest like order, then the nearest, and then the first by date and id.
fn partner_among(nearby: [Size], entry: Entry, all: [Entry], closeness: Closeness) -> Size? {
  nearby
    .filter(other => all[other].wording.similarity(entry.wording) >= closeness.min_similarity)
    .min_by(other => (-all[other].order.amount, all[other].days_until(entry).abs(), other))
}
