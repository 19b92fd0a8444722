// Why the verdict on a contract that has a ceiling depends only on the contracts that have one.
part of contracts

// The sum is within its highest authority just if one of its approvers had authority for it.
spec fn has_highest(sum: Sum, at: Size, authorities: [Authority]) -> Bool {
  at < authorities.size
    and (sum.total <= sum.highest_authority)
      == (sum.total <= authorities[at].amount or any other in sum.others {
        other < authorities.size and sum.total <= authorities[other].amount
      })
}

spec fn added_cents(
  judged: Contract,
  all: [Contract],
  suppliers: Suppliers,
  window_days: Int,
) -> Int {
  all.sum(other => if is_added(judged, other, suppliers, window_days) {
    ceiling_cents(other)
  } else {
    0
  })
}

// What `review` claims, apart from whose authority each standing has.
spec fn is_review(
  standings: [Standing],
  all: [Contract],
  suppliers: Suppliers,
  window_days: Int,
) -> Bool {
  standings.size == all.size and every at, standing in standings {
    standing.contract == all[at]
      and has_right_neighbors(standing.neighbors, at, all, suppliers, window_days)
      and standing.is_honored() == deserves_honor(standing, standings)
  }
}

proof fn honor_carries_over(
  one: [Contract],
  at: Size,
  first: [Standing],
  other: [Contract],
  other_at: Size,
  second: [Standing],
  suppliers: Suppliers,
  window_days: Days,
) {
  require is_review(first, one, suppliers, window_days)
  require is_review(second, other, suppliers, window_days)
  require with_ceilings(one) == with_ceilings(other)
  require at < one.size, other_at < other.size
  require one[at] == other[other_at], one[at].ceiling is not none
  require every i, contract in one {
    every j, twin in other {
      if contract == twin { first[i].authority.amount == second[j].authority.amount }
    }
  }

  claim if first[at].is_honored() { second[other_at].is_honored() }

  // In both tables, the verdict depends only on the contracts that have a ceiling.
  verdict_needs_no_positions(one, at, first, suppliers, window_days)
  verdict_needs_no_positions(other, other_at, second, suppliers, window_days)

  prove every contract in one {
    if contract.ceiling is not none { with_ceilings(one).has(contract) and other.has(contract) }
  }

  prove every standing in first {
    if standing.contract.ceiling is not none {
      any twin in second {
        twin.contract == standing.contract and twin.authority.amount == standing.authority.amount
      }
    }
  }
}

proof fn verdict_needs_no_positions(
  all: [Contract],
  at: Size,
  standings: [Standing],
  suppliers: Suppliers,
  window_days: Days,
) {
  require is_review(standings, all, suppliers, window_days)
  require at < all.size, all[at].ceiling is not none

  spec judged = all[at]
  spec standing = standings[at]
  spec total = added_cents(judged, with_ceilings(all), suppliers, window_days)
  claim standing.is_honored()
    == (ceiling_cents(judged) <= standing.authority.amount.units and any other in standings {
      is_added(judged, other.contract, suppliers, window_days)
        and total <= other.authority.amount.units
    })

  if standing.neighbors is :added(sum) {
    sum_needs_no_positions(all, at, sum.others, all.size, suppliers, window_days)
    prove sum.total.units == total
  }
}

// The sum over the positions of those that are added is a sum over the first `count` contracts.
proof fn sum_needs_no_positions(
  all: [Contract],
  at: Size,
  others: [Size],
  count: Int,
  suppliers: Suppliers,
  window_days: Days,
) {
  require at < all.size, 0 <= count <= all.size, is_selection(others, count)
  require every position in 0..count {
    others.has(position)
      == (position != at and is_added(all[at], all[position], suppliers, window_days))
  }

  claim added_cents(all[at], all[..count], suppliers, window_days)
    == ceilings(others, all) + if at < count { ceiling_cents(all[at]) } else { 0 }
  decreases count

  if count > 0 {
    rest = if others.has(count - 1) { others[..others.size - 1] } else { others }
    sum_needs_no_positions(all, at, rest, count - 1, suppliers, window_days)
  }
}
