// Decides which contracts are honored: those that were signed with enough authority, and that
// aren't themselves parts of a split.
import time
import ./authority { Authority, DayCache, Powers }
import ./contract_rules { are_added_to, ceiling_cents, ceilings, counts_against, deserves_honor }
import ./entries { Days }
import ./findings { is_selection }
import ./records { Contract, Money }
import ./suppliers { Suppliers }

part proofs/contracts

// `authority` is what the contract's approver held on the day they signed. `others` are the
// positions of the contracts that count against it: those that were added to it, or if it has no
// ceiling, all that are close. The last two fields are for it and them together, and only matter
// if it has a ceiling.
pub data Standing {
  contract: Contract,
  authority: Authority,
  others: List<Size>,
  combined_ceiling: Money,
  highest_authority: Money,
}

pub fn Standing.is_honored(self) -> Bool {
  ceiling = @contract.ceiling else return @authority.amount > 0 and @others.is_empty()
  ceiling <= @authority.amount and @combined_ceiling <= @highest_authority
}

// No sum can overflow, since the input is refused unless the total of all ceilings fits.
pub fn review(
  contracts: [Contract],
  powers: Powers,
  suppliers: Suppliers,
  window_days: Int,
) -> List<Standing> {
  claim result.size == contracts.size
  claim every at, standing in result { standing.contract == contracts[at] }
  claim every at, contract in contracts {
    result[at].authority == powers.authority(contract.approver.key, contract.signed)
  }

  // Just the right contracts count against each, and the verdict follows from everyone's authority.
  claim every at, standing in result {
    are_added_to(standing.others, at, contracts, suppliers, window_days)
  }

  claim every standing in result {
    standing.combined_ceiling.units
        == ceiling_cents(standing.contract) + ceilings(standing.others, contracts)
      and standing.is_honored() == deserves_honor(standing, result)
  }

  authorities = authorities_of(contracts, powers)
  added = added_to_each(contracts, suppliers, window_days)
  List.filled_by(contracts.size, at => standing_of(at, added[at], contracts, authorities))
}

// A contract with no ceiling never changes whether one with a ceiling is honored. The two tables
// differ only in contracts that have none, and `at` and `other_at` are one contract's place in
// each.
pub proof fn only_ceilings_decide(
  one: [Contract],
  at: Size,
  other: [Contract],
  other_at: Size,
  powers: Powers,
  suppliers: Suppliers,
  window_days: Days,
) {
  require with_ceilings(one) == with_ceilings(other)
  require at < one.size, other_at < other.size
  require one[at] == other[other_at], one[at].ceiling is not none
  require review(one, powers, suppliers, window_days) returns _
  require review(other, powers, suppliers, window_days) returns _
  require every each in one { powers.authority(each.approver.key, each.signed) returns _ }
  require every each in other { powers.authority(each.approver.key, each.signed) returns _ }

  spec first = review(one, powers, suppliers, window_days)
  spec second = review(other, powers, suppliers, window_days)
  claim first[at].is_honored() == second[other_at].is_honored()

  honor_carries_over(one, at, first, other, other_at, second, suppliers, window_days)
  honor_carries_over(other, other_at, second, one, at, first, suppliers, window_days)
}

spec fn with_ceilings(all: [Contract]) -> [Contract] {
  all.filter(each => each.ceiling is not none)
}

fn standing_of(
  at: Size,
  others: [Size],
  contracts: [Contract],
  authorities: [Authority],
) -> Standing {
  claim result.contract == contracts[at],
    result.authority == authorities[at],
    result.others == others
  claim result.combined_ceiling.units == ceiling_cents(contracts[at]) + ceilings(others, contracts)
  claim (result.combined_ceiling <= result.highest_authority)
    == (result.combined_ceiling <= authorities[at].amount or any other in others {
      other < authorities.size and result.combined_ceiling <= authorities[other].amount
    })

  var combined_ceiling: Money = contracts[at].ceiling else 0
  var highest_authority = authorities[at].amount
  for count, other in others {
    invariant authorities[at].amount <= highest_authority
    invariant every done in others[..count] {
      done < authorities.size and authorities[done].amount <= highest_authority
    }

    invariant authorities[at].amount == highest_authority or any done in others[..count] {
      done < authorities.size and authorities[done].amount == highest_authority
    }

    if contracts[other].ceiling is some(ceiling) { combined_ceiling += ceiling }
    highest_authority = max(highest_authority, authorities[other].amount)
  }

  Standing {
    contract: contracts[at],
    authority: authorities[at],
    others,
    combined_ceiling,
    highest_authority,
  }
}

// For each contract, the positions of the others that count against it.
fn added_to_each(
  contracts: [Contract],
  suppliers: Suppliers,
  window_days: Int,
) -> List<List<Size>> {
  claim result.size == contracts.size
  claim every at, others in result { are_added_to(others, at, contracts, suppliers, window_days) }

  families = contracts.map(contract => suppliers.family(contract.supplier))
  by_family = positions_of(contracts).group_by(at => families[at])
  var added = List<List<Size>>()
  for at in 0..contracts.size {
    invariant added.size == at
    invariant every done, others in added {
      are_added_to(others, done, contracts, suppliers, window_days)
    }

    family = by_family[families[at]]
    prove every position, other in contracts {
      family.has(position)
        == (suppliers.family(other.supplier) == suppliers.family(contracts[at].supplier))
    }

    close = close_to(at, family, contracts, window_days)
    prove are_added_to(close, at, contracts, suppliers, window_days)
    added.push(close)
  }

  added
}

fn close_to(at: Size, family: [Size], contracts: [Contract], window_days: Int) -> List<Size> {
  proved require at < contracts.size, is_selection(family, contracts.size)
  claim is_selection(result, contracts.size)
  claim every position, other in contracts {
    result.has(position)
      == (family.has(position)
        and position != at
        and counts_against(contracts[at], other, window_days))
  }

  family.filter(other => other != at and overlaps(contracts[at], contracts[other], window_days))
}

fn positions_of(contracts: [Contract]) -> List<Size> {
  claim is_selection(result, contracts.size), every at in 0..contracts.size { result.has(at) }

  List.filled_by(contracts.size, at => at)
}

// What each contract's approver held on the day they signed.
fn authorities_of(contracts: [Contract], powers: Powers) -> List<Authority> {
  claim result.size == contracts.size
  claim every at, contract in contracts {
    result[at] == powers.authority(contract.approver.key, contract.signed)
  }

  var authorities = List.filled(contracts.size, Authority { amount: 0, chain: [] })
  var cache = DayCache(powers)
  by_day = positions_of(contracts).sorted_by(at => contracts[at].signed)
  for count, at in by_day {
    invariant identical(cache.powers, powers)
    invariant every done in by_day[..count] {
      authorities[done] == powers.authority(contracts[done].approver.key, contracts[done].signed)
    }

    contract = contracts[at]
    authorities[at] = cache.authority(contract.approver.key, contract.signed)
  }

  prove every at in 0..contracts.size { by_day.has(at) }
  authorities
}

// Whether the two were signed within the window, and could be for the same project. To one that
// has a ceiling, those with none aren't there.
fn overlaps(one: Contract, other: Contract, window_days: Int) -> Bool {
  claim result == counts_against(one, other, window_days)

  if one.ceiling is not none and other.ceiling is none { return false }
  (one.project.key == other.project.key or one.is_for_any_project() or other.is_for_any_project())
    and time.days_between(one.signed, other.signed).abs() <= window_days
}
