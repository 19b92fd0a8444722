// What the audit knows partway through, and why that's enough for its claims.
part of audit

spec fn is_in_good_order(findings: Findings, closeness: Closeness) -> Bool {
  is_arranged(findings.entries)
    and findings.has_no_leftovers()
    and only_patterns_are_set_aside(findings)
    and groups_are_clusters(findings, closeness)
    and groups_are_whole(findings, closeness)
}

spec fn has_none_cleared(findings: Findings) -> Bool {
  every group in findings.groups { group.verdict is not :cleared(_) }
}

// The order at `position` isn't in a group yet, and belongs with the one at `first`.
spec fn could_join(position: Int, first: Int, findings: Findings, closeness: Closeness) -> Bool {
  belongs(position, first, findings.entries, closeness) and not findings.is_grouped[position]
}

spec fn Clearance.holds(self, findings: Findings, closeness: Closeness) -> Bool {
  @first < findings.entries.size
    and is_approved(@approved, @signer, findings.entries, closeness)
    and every position in 0..findings.entries.size {
      if could_join(position, @first, findings, closeness) { @approved.has(position) }
    }
}

// Each order before `end` is in a group, has no other to join it, or starts a cleared group.
spec fn is_tried(
  end: Int,
  findings: Findings,
  clearances: [Clearance],
  closeness: Closeness,
) -> Bool {
  every first in 0..min(end, findings.entries.size) {
    findings.is_grouped[first]
      or (every later in first + 1..findings.entries.size {
        not could_join(later, first, findings, closeness)
      })
      or any clearance in clearances { clearance.first == first }
  }
}

proof fn free_cluster_was_cleared(
  split: [Size],
  findings: Findings,
  clearances: [Clearance],
  closeness: Closeness,
) {
  require is_cluster(split, findings.entries, closeness)
  require is_tried(findings.entries.size, findings, clearances, closeness)
  require every clearance in clearances { clearance.holds(findings, closeness) }
  claim if every member in split { not findings.is_grouped[member] } {
    (any clearance in clearances { clearance.first == split[0] })
      and is_excused(split, findings.entries, closeness)
  }

  if every member in split { not findings.is_grouped[member] } {
    prove any clearance in clearances { clearance.first == split[0] }
    if clearances.first_where(clearance => clearance.first == split[0]) is some(found) {
      prove is_part_of(split, found.approved)
    }
  }
}

proof fn every_split_was_tried(findings: Findings, clearances: [Clearance], closeness: Closeness) {
  require is_tried(findings.entries.size, findings, clearances, closeness)
  require every clearance in clearances { clearance.holds(findings, closeness) }
  require has_none_cleared(findings), findings.has_no_leftovers()
  claim splits_are_flagged(findings, closeness)

  prove every split: List<Size> {
    if is_cluster(split, findings.entries, closeness) {
      (any member in split { findings.is_flagged_or_set_aside(member) })
        or is_excused(split, findings.entries, closeness)
    }
  } by {
    free_cluster_was_cleared(split, findings, clearances, closeness)
  }
}

// Nothing that starts at `first` is missing from the report.
spec fn is_listed(first: Int, findings: Findings, closeness: Closeness) -> Bool {
  every split: List<Size> {
    if split.first() == first { is_shown_if_needed(split, findings, closeness) }
  }
}

proof fn small_group_needs_no_listing(
  members: [Size],
  first: Size,
  findings: Findings,
  closeness: Closeness,
) {
  require is_selection(members, findings.entries.size), first < findings.entries.size
  require findings.has_no_leftovers()
  require findings.is_grouped[first] or every position in 0..findings.entries.size {
    if could_join(position, first, findings, closeness) { members.has(position) }
  }

  claim if members.size < 2 or not exceeds_an_own_limit(members, findings.entries) {
    is_listed(first, findings, closeness)
  }

  if members.size < 2 or not exceeds_an_own_limit(members, findings.entries) {
    prove every split: List<Size> {
      if split.first() == first { is_shown_if_needed(split, findings, closeness) }
    } by {
      if is_cluster(split, findings.entries, closeness)
          and every member in split { not findings.is_grouped[member] } {
        part_is_no_more(split, members, findings.entries)
      }
    }
  }
}

proof fn signature_covers_a_part(
  part: [Size],
  whole: [Size],
  signer: Size,
  findings: Findings,
  closeness: Closeness,
) {
  require is_selection(part, findings.entries.size), is_part_of(part, whole)
  require is_approved(whole, signer, findings.entries, closeness)
  claim is_signed_for(part, signer, findings.entries, closeness)
  claim cents(part, findings.entries) <= findings.entries[signer].authority.amount.units

  prove whole.size <= findings.entries.size

  part_is_no_more(part, whole, findings.entries)
}

// Since no amount is negative, some of a group's orders never add up to more than all of them.
proof fn part_is_no_more(part: [Size], whole: [Size], all: [Entry]) {
  require is_selection(part, all.size), is_selection(whole, all.size), is_part_of(part, whole)
  claim cents(part, all) <= cents(whole, all)

  if whole.size > 0 {
    if part.last() == whole.last() {
      part_is_no_more(part[..part.size - 1], whole[..whole.size - 1], all)
    } else {
      part_is_no_more(part, whole[..whole.size - 1], all)
    }
  }
}

proof fn leftovers_change_nothing(before: Findings, after: Findings, closeness: Closeness) {
  require leftovers.only_adds_leftovers(before, after)
  require is_in_good_order(before, closeness), clearances_are_true(before, closeness)
  require splits_are_flagged(before, closeness)
  require every split: List<Size> { is_shown_if_needed(split, before, closeness) }
  claim groups_are_clusters(after, closeness), groups_are_whole(after, closeness)
  claim only_patterns_are_set_aside(after), clearances_are_true(after, closeness)
  claim splits_are_flagged(after, closeness)
  claim every split: List<Size> { is_shown_if_needed(split, after, closeness) }
}

proof fn selection_rises(members: [Size], count: Int) {
  require is_selection(members, count)
  claim every j in 0..members.size {
    every i in 0..j { members[i] < members[j] }
  }
}
