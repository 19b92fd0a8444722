// Finds the groups of orders whose total needed higher approval.
import ./authority { Powers }
import ./contract_rules { covered_cents, has_right_cover }
import ./contracts { review }
import ./entries { Closeness, Entry, is_arranged }
import ./findings { Findings, cents, is_selection, nobody_could_approve }
import ./leftovers
import ./records { Contract, Order }
import ./recurring
import ./regularity { only_patterns_are_set_aside }
import ./splits {
  belongs, clearances_are_true, exceeds_an_own_limit, groups_are_clusters, groups_are_whole,
  is_approved, is_cluster, is_excused, is_part_of, is_shown_if_needed, is_signed_for,
  leftovers_are_true, no_remainder_is_hidden, splits_are_flagged,
}
import ./suppliers { Suppliers }

part proofs/audit

pub fn run(
  orders: [Order],
  contracts: [Contract],
  powers: Powers,
  suppliers: Suppliers,
  closeness: Closeness,
) -> Findings {
  // The groups are made of the orders that were given, none of which is lost or doubled.
  claim is_permutation(result.entries.map(entry => entry.order), orders)

  // The facts that the other claims read from an entry are those of its order.
  claim every entry in result.entries { entry.is_true_to(powers, suppliers) }
  claim every entry in result.entries {
    entry.authority == powers.authority(entry.order.approver.key, entry.order.date)
  }

  // An order that cites a contract is covered, or is given the first reason why not.
  claim result.contracts == review(contracts, powers, suppliers, closeness.window_days)
  claim every entry in result.entries { has_right_cover(entry, result.entries, result.contracts) }

  // A contract never covers more than its approver could approve that day, or than any ceiling.
  claim every at, contract in contracts {
    spent = covered_cents(at, result.entries)
    (if contract.ceiling is some(ceiling) { spent <= ceiling.units })
      and (spent == 0
        or spent <= powers.authority(contract.approver.key, contract.signed).amount.units)
  }

  // Orders are only grouped if they're close and alike, and no such order is left out.
  claim groups_are_clusters(result, closeness)
  claim groups_are_whole(result, closeness)

  // A split is found: of any close, like orders, one is flagged, recurring or covered, unless a
  // signature covers them all.
  claim splits_are_flagged(result, closeness)

  // No split vanishes: if close, like orders exceed the own limit of any of their approvers, then
  // one of them is in the report, whoever else signed.
  claim every split: List<Size> { is_shown_if_needed(split, result, closeness) }

  // Nor does the rest of a split vanish when a contract, a pattern or a flagged group takes part of
  // it.
  claim no_remainder_is_hidden(result, closeness)

  // Each leftover group is all the orders with one partner, and is only listed if it has to be.
  claim leftovers_are_true(result, closeness)

  // A group is only listed as cleared if it needed clearing, and the signature that's named did it.
  claim clearances_are_true(result, closeness)

  // Only regular repeat orders are set aside.
  claim only_patterns_are_set_aside(result)

  // Nobody is accused who had authority for the whole group on the day that they signed.
  claim every group in result.groups {
    if group.verdict is :flagged {
      every member in group.members {
        order = result.entries[member].order
        powers.authority(order.approver.key, order.date).amount < group.total
      }
    }
  }

  // Nor is a leftover group, if its partner's approver or one of its own had authority for both.
  claim every group in result.groups {
    if group.verdict is :leftover(partner, true) {
      every member in [partner] + group.members {
        order = result.entries[member].order
        powers.authority(order.approver.key, order.date).amount.units
          < group.total.units + result.entries[partner].order.amount.units
      }
    }
  }

  standings = review(contracts, powers, suppliers, closeness.window_days)
  var findings = Findings(entries.prepare(orders, standings, powers, suppliers), standings)
  for pattern in recurring.patterns(findings.entries) {
    invariant only_patterns_are_set_aside(findings)

    // allow(slow-guard): the check reads each pattern's orders just once.
    findings.set_aside(pattern.members, pattern.pace)
  }

  clearances = flag_splits(edit findings, closeness)
  list_cleared(edit findings, clearances, closeness)
  spec before = findings
  leftovers.list(edit findings, closeness)
  proof leftovers_change_nothing(before, findings, closeness)
  findings
}

// The group that starts at `first` wasn't flagged, since it's all or part of `approved`, for which
// the approver of `signer` had authority.
type Clearance { first: Size, signer: Size, approved: ProofOnly<List<Size>> }

// Tries each order in turn as the first of a group. A group that isn't flagged leaves its orders
// free, so that an early, innocent order can't cut a later split in two.
fn flag_splits(edit findings: Findings, closeness: Closeness) -> List<Clearance> {
  proved require is_in_good_order(findings, closeness), has_none_cleared(findings)
  claim findings.entries == old findings.entries
  claim is_in_good_order(findings, closeness), has_none_cleared(findings)
  claim every clearance in result { clearance.holds(findings, closeness) }
  claim is_tried(findings.entries.size, findings, result, closeness)
  claim splits_are_flagged(findings, closeness)

  pool = findings.ungrouped()
  var clearances = List<Clearance>()
  for first in 0..findings.entries.size {
    invariant every clearance in clearances {
      clearance.first < first and clearance.holds(findings, closeness)
    }

    // Orders only ever leave the pool, so an order that was tried never needs another try.
    invariant is_tried(first, findings, clearances, closeness)

    members = gather(findings, pool, first, closeness)
    if members.size < 2 { continue }
    if authorized_member(findings, members) is some(signer) {
      clearances.push(Clearance { first, signer, approved: proof_only(members) })
    } else if earlier_clearance(findings.entries, members, clearances, closeness) is some(earlier) {
      clearances.push(Clearance { ..earlier, first })
    } else {
      findings.add(members, :flagged)
    }
  }

  proof every_split_was_tried(findings, clearances, closeness)
  clearances
}

// Lists the groups that owe their clearance to a delegation or to someone else's signature. This
// comes after all the flagging, which has the first call on an order.
fn list_cleared(edit findings: Findings, clearances: [Clearance], closeness: Closeness) {
  proved require is_in_good_order(findings, closeness), has_none_cleared(findings)
  proved require every clearance in clearances { clearance.holds(findings, closeness) }
  proved require is_tried(findings.entries.size, findings, clearances, closeness)
  claim findings.entries == old findings.entries
  claim (old findings.groups).is_prefix_of(findings.groups)
  claim is_in_good_order(findings, closeness), clearances_are_true(findings, closeness)
  claim every split: List<Size> { is_shown_if_needed(split, findings, closeness) }

  pool = findings.ungrouped()
  for at, clearance in clearances {
    invariant is_in_good_order(findings, closeness), clearances_are_true(findings, closeness)
    invariant every done in clearances[..at] { is_listed(done.first, findings, closeness) }

    members = gather(findings, pool, clearance.first, closeness)
    proof small_group_needs_no_listing(members, clearance.first, findings, closeness)
    if members.size < 2 { continue }
    total = findings.total(members)
    if members.any(member => findings.entries[member].own_limit < total) {
      signer = authorized_member(findings, members) else clearance.signer
      spec whole = if signer == clearance.signer { clearance.approved } else { members }
      proof signature_covers_a_part(members, whole, signer, findings, closeness)
      findings.add(members, :cleared(signer))
    }
  }
}

// The order at `first` and the later ones that join it, leaving out any that's already in a group.
// Only `pool` is searched, or each order among very many covered ones would step over them all.
fn gather(findings: Findings, pool: [Size], first: Size, closeness: Closeness) -> List<Size> {
  proved require is_arranged(findings.entries), findings.has_all_ungrouped(pool)
  claim is_selection(result, findings.entries.size)
  claim if findings.is_grouped[first] { result.size == 0 } else { result.first() == first }
  claim every member in result {
    not findings.is_grouped[member] and belongs(member, first, findings.entries, closeness)
  }

  claim every position in 0..findings.entries.size {
    if belongs(position, first, findings.entries, closeness) {
      result.has(position) or findings.is_grouped[position] or findings.is_grouped[first]
    }
  }

  if findings.is_grouped[first] { return [] }
  all = findings.entries
  var members: List<Size> = [first]
  start = pool.partition_point(position => position <= first)
  proof selection_rises(pool, all.size)
  for at in start..pool.size {
    invariant members.last() is some(last) and every i in at..pool.size { last < pool[i] }
    invariant every i in 0..at {
      if could_join(pool[i], first, findings, closeness) { members.has(pool[i]) }
    }

    later = pool[at]
    if not closeness.reaches(all[first], all[later]) { break }
    if not findings.is_grouped[later] and closeness.joins(all[first], all[later]) {
      members.push(later)
    }
  }

  members
}

// The first of the orders whose approver had authority, that day, for the total of them all.
fn authorized_member(findings: Findings, members: [Size]) -> Size? {
  proved require is_selection(members, findings.entries.size)
  claim (result is none) == nobody_could_approve(members, findings.entries)
  claim if result is some(signer) {
    members.has(signer)
      and cents(members, findings.entries) <= findings.entries[signer].authority.amount.units
  }

  total = findings.total(members)
  members.first_where(member => findings.entries[member].authority.amount >= total)
}

// The clearance of an earlier group that held all of these orders. What's left of a properly
// approved group isn't flagged just because the senior signed first.
fn earlier_clearance(
  all: [Entry],
  members: [Size],
  clearances: [Clearance],
  closeness: Closeness,
) -> Clearance? {
  claim if result is some(earlier) {
    clearances.has(earlier) and earlier.first < all.size and every member in members {
      member < all.size and closeness.is_near_and_alike(all[earlier.first], all[member])
    }
  }

  last = all[members[members.size - 1]]
  for clearance in reverse clearances {
    first = all[clearance.first]
    if not closeness.reaches(first, last) { break }
    if members.all(member => closeness.joins(first, all[member])) { return clearance }
  }

  none
}
