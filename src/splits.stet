// The terms in which the audit's claims say what a split is, and what may excuse one.
import ./entries { Closeness, Entry, days_apart }
import ./findings { Findings, cents, is_selection }

// The order at `position` is the one at `first`, or a later one that's close to it and like it.
pub spec fn belongs(position: Int, first: Int, all: [Entry], closeness: Closeness) -> Bool {
  0 <= first <= position < all.size
    and (position == first or closeness.is_near_and_alike(all[first], all[position]))
}

// Two or more orders that all belong with the first of them.
pub spec fn is_cluster(members: [Size], all: [Entry], closeness: Closeness) -> Bool {
  members.size >= 2
    and is_selection(members, all.size)
    and every member in members { belongs(member, members[0], all, closeness) }
}

pub spec fn is_part_of(part: [Size], whole: [Size]) -> Bool {
  every member in part { whole.has(member) }
}

// The approver of the order at `signer`, which is one of these, had authority for them all. None of
// them is covered.
pub spec fn is_approved(members: [Size], signer: Size, all: [Entry], closeness: Closeness) -> Bool {
  is_cluster(members, all, closeness)
    and (every member in members { not all[member].is_covered() })
    and members.has(signer)
    and cents(members, all) <= all[signer].authority.amount.units
}

// The orders are all or part of a group that one of its approvers had authority for.
pub spec fn is_excused(members: [Size], all: [Entry], closeness: Closeness) -> Bool {
  any whole: List<Size> {
    is_part_of(members, whole)
      and any signer in whole { is_approved(whole, signer, all, closeness) }
  }
}

pub spec fn groups_are_clusters(findings: Findings, closeness: Closeness) -> Bool {
  every group in findings.groups {
    if group.verdict is :flagged | :cleared(_) {
      is_cluster(group.members, findings.entries, closeness)
    }
  }
}

pub spec fn splits_are_flagged(findings: Findings, closeness: Closeness) -> Bool {
  every split: List<Size> {
    if is_cluster(split, findings.entries, closeness) {
      (any member in split { findings.is_flagged_or_set_aside(member) })
        or is_excused(split, findings.entries, closeness)
    }
  }
}

// The approver of the order at `signer` had authority for a group that held these orders and it.
pub spec fn is_signed_for(
  members: [Size],
  signer: Size,
  all: [Entry],
  closeness: Closeness,
) -> Bool {
  any whole: List<Size> {
    is_part_of(members, whole) and is_approved(whole, signer, all, closeness)
  }
}

pub spec fn exceeds_an_own_limit(members: [Size], all: [Entry]) -> Bool {
  any member in members {
    member < all.size and all[member].own_limit.units < cents(members, all)
  }
}

pub spec fn clearances_are_true(findings: Findings, closeness: Closeness) -> Bool {
  every group in findings.groups {
    if group.verdict is :cleared(signer) {
      signer < findings.entries.size
        and group.total <= findings.entries[signer].authority.amount
        and is_signed_for(group.members, signer, findings.entries, closeness)
        and exceeds_an_own_limit(group.members, findings.entries)
    }
  }
}

// If these close, like orders exceed an approver's own limit, then at least one is flagged,
// cleared, recurring or covered.
pub spec fn is_shown_if_needed(split: [Size], findings: Findings, closeness: Closeness) -> Bool {
  if is_cluster(split, findings.entries, closeness)
      and exceeds_an_own_limit(split, findings.entries) {
    any member in split { findings.is_in_main_group(member) }
  }
}

// An order that belongs with a group's first is in that group, unless another one has it. A cleared
// group never takes an order away from a flagged one.
pub spec fn groups_are_whole(findings: Findings, closeness: Closeness) -> Bool {
  every group in findings.groups {
    every position in 0..findings.entries.size {
      if group.members.size > 0
          and belongs(position, group.members[0], findings.entries, closeness) {
        match group.verdict {
          :flagged => findings.is_flagged_or_set_aside(position)
          :cleared(_) => findings.is_in_main_group(position)
          :recurring(_) | :leftover(_, _) => true
        }
      }
    }
  }
}

// An order is in a group if it and any one flagged, recurring or covered order beside it exceed the
// own limit of its approver.
pub spec fn no_remainder_is_hidden(findings: Findings, closeness: Closeness) -> Bool {
  every position, entry in findings.entries {
    every at, other in findings.entries {
      if findings.is_flagged_or_set_aside(at)
          and closeness.is_beside(other, entry)
          and entry.own_limit.units < entry.order.amount.units + other.order.amount.units {
        findings.is_grouped[position]
      }
    }
  }
}

// For the order at `position`, the one at `one` is as good a partner as the one at `other`: it's
// larger, or as large and nearer, or as near and no later in the entries.
pub spec fn ranks_first(one: Int, other: Int, position: Int, all: [Entry]) -> Bool {
  if not (0 <= one < all.size and 0 <= other < all.size and 0 <= position < all.size) {
    return false
  }

  if all[one].order.amount != all[other].order.amount {
    return all[one].order.amount > all[other].order.amount
  }

  distance = days_apart(all[one], all[position]).abs()
  other_distance = days_apart(all[other], all[position]).abs()
  if distance != other_distance { distance < other_distance } else { one <= other }
}

pub spec fn could_partner(
  other: Int,
  position: Int,
  findings: Findings,
  closeness: Closeness,
) -> Bool {
  all = findings.entries
  0 <= other < all.size
    and 0 <= position < all.size
    and findings.is_flagged_or_set_aside(other)
    and closeness.is_beside(all[other], all[position])
}

pub spec fn is_partner(
  partner: Int,
  position: Int,
  findings: Findings,
  closeness: Closeness,
) -> Bool {
  could_partner(partner, position, findings, closeness)
    and every other in 0..findings.entries.size {
      if could_partner(other, position, findings, closeness) {
        ranks_first(partner, other, position, findings.entries)
      }
    }
}

// A leftover group is just the orders that have its partner and are in no other kind of group. With
// the partner, they exceed an own limit.
pub spec fn leftovers_are_true(findings: Findings, closeness: Closeness) -> Bool {
  every group in findings.groups {
    if group.verdict is :leftover(partner, _) {
      exceeds_an_own_limit([partner] + group.members, findings.entries)
        and every position in 0..findings.entries.size {
          group.members.has(position)
            == (not findings.is_in_main_group(position)
              and is_partner(partner, position, findings, closeness))
        }
    }
  }
}
