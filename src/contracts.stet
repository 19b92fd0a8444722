// Decides which contracts are honored: those that were signed with enough authority, and that
// aren't themselves parts of a split.
import time
import ./authority { Authority, DayCache, Powers }
import ./contract_rules {
  are_added_to, ceiling_cents, ceilings, deserves_honor, has_right_neighbors, is_added,
  is_close_in_time_and_project,
}
import ./entries { Days }
import ./findings { is_selection }
import ./records { Contract, Money }
import ./suppliers { Suppliers }

part proofs/contracts

// `authority` is what the contract's approver held on the day they signed.
pub data Standing { contract: Contract, authority: Authority, neighbors: Neighbors }
  where (contract.ceiling is none) == (neighbors is :close(_))

// The other contracts that the verdict depends on, by their positions.
pub type Neighbors =
  | added(Sum)         // A ceiling is added to those of the close contracts that have one.
  | close(List<Size>)  // With no ceiling there's no sum, so any close contract counts against it.

// `total` and `highest_authority` are for a contract and the `others` together.
pub data Sum { others: List<Size>, total: Money, highest_authority: Money }

pub fn Standing.is_honored(self) -> Bool {
  match @neighbors {
    :added(sum) => @contract.ceiling is some(ceiling)
      and ceiling <= @authority.amount
      and sum.total <= sum.highest_authority
    :close(others) => @authority.amount > 0 and others.is_empty()
  }
}

pub fn review(
  contracts: [Contract],
  powers: Powers,
  suppliers: Suppliers,
  window_days: Int,
) -> List<Standing> {
  claim result.size == contracts.size
  claim every at, standing in result { standing.contract == contracts[at] }
  claim every at, contract in contracts {
    result[at].authority == powers.authority(contract.approver.key, contract.signed)
  }

  // Each has just the right neighbors, and the verdict follows from everyone's authority.
  claim every at, standing in result {
    has_right_neighbors(standing.neighbors, at, contracts, suppliers, window_days)
  }

  claim every standing in result { standing.is_honored() == deserves_honor(standing, result) }

  authorities = authorities_of(contracts, powers)
  families = contracts.map(contract => suppliers.family(contract.supplier))
  by_family = positions_of(contracts).group_by(at => families[at])
  var standings = List<Standing>()
  standings.reserve(contracts.size)
  for at, contract in contracts {
    invariant standings.size == at
    invariant every done, standing in standings {
      standing.contract == contracts[done]
        and standing.authority == authorities[done]
        and has_right_neighbors(standing.neighbors, done, contracts, suppliers, window_days)
        and (if standing.neighbors is :added(sum) { has_highest(sum, done, authorities) })
    }

    family = by_family[families[at]]
    prove every position, other in contracts {
      family.has(position)
        == (suppliers.family(other.supplier) == suppliers.family(contract.supplier))
    }

    neighbors = neighbors_of(at, family, contracts, authorities, window_days)
    prove has_right_neighbors(neighbors, at, contracts, suppliers, window_days)
    standings.push(Standing { contract, authority: authorities[at], neighbors })
  }

  standings
}

// A contract with no ceiling never changes whether one with a ceiling is honored. The two tables
// differ only in contracts that have none, and `at` and `other_at` are one contract's place in
// each.
pub proof fn only_ceilings_decide(
  one: [Contract],
  at: Size,
  other: [Contract],
  other_at: Size,
  powers: Powers,
  suppliers: Suppliers,
  window_days: Days,
) {
  require with_ceilings(one) == with_ceilings(other)
  require at < one.size, other_at < other.size
  require one[at] == other[other_at], one[at].ceiling is not none
  require review(one, powers, suppliers, window_days) returns _
  require review(other, powers, suppliers, window_days) returns _
  require every each in one { powers.authority(each.approver.key, each.signed) returns _ }
  require every each in other { powers.authority(each.approver.key, each.signed) returns _ }

  spec first = review(one, powers, suppliers, window_days)
  spec second = review(other, powers, suppliers, window_days)
  claim first[at].is_honored() == second[other_at].is_honored()

  honor_carries_over(one, at, first, other, other_at, second, suppliers, window_days)
  honor_carries_over(other, other_at, second, one, at, first, suppliers, window_days)
}

spec fn with_ceilings(all: [Contract]) -> [Contract] {
  all.filter(each => each.ceiling is not none)
}

// `family` has the contracts with the same or a related supplier.
fn neighbors_of(
  at: Size,
  family: [Size],
  contracts: [Contract],
  authorities: [Authority],
  window_days: Int,
) -> Neighbors {
  proved require at < contracts.size, is_selection(family, contracts.size)

  if contracts[at].ceiling is none { return :close(close_to(at, family, contracts, window_days)) }
  :added(add_up(at, added_to(at, family, contracts, window_days), contracts, authorities))
}

// The other contracts that are close to the one at `at`.
fn close_to(at: Size, family: [Size], contracts: [Contract], window_days: Int) -> List<Size> {
  proved require at < contracts.size, is_selection(family, contracts.size)
  claim is_selection(result, contracts.size)
  claim every position, other in contracts {
    result.has(position)
      == (family.has(position)
        and position != at
        and is_close_in_time_and_project(contracts[at], other, window_days))
  }

  family.filter(other => other != at and are_close(contracts[at], contracts[other], window_days))
}

// Of those, the ones that have a ceiling.
fn added_to(at: Size, family: [Size], contracts: [Contract], window_days: Int) -> List<Size> {
  proved require at < contracts.size, is_selection(family, contracts.size)
  claim is_selection(result, contracts.size)
  claim every position, other in contracts {
    result.has(position)
      == (family.has(position)
        and position != at
        and other.ceiling is not none
        and is_close_in_time_and_project(contracts[at], other, window_days))
  }

  family.filter(other => {
    other != at
      and contracts[other].ceiling is not none
      and are_close(contracts[at], contracts[other], window_days)
  })
}

// Whether two contracts of one family could be for the same project, and were signed within the
// window.
fn are_close(one: Contract, other: Contract, window_days: Int) -> Bool {
  claim result == is_close_in_time_and_project(one, other, window_days)

  (one.project.key == other.project.key or one.is_for_any_project() or other.is_for_any_project())
    and time.days_between(one.signed, other.signed).abs() <= window_days
}

// No sum can overflow, since the input is refused unless the total of all ceilings fits.
fn add_up(
  at: Size,
  take others: List<Size>,
  contracts: [Contract],
  authorities: [Authority],
) -> Sum {
  claim result.others == old others, has_highest(result, at, authorities)
  claim result.total.units == ceiling_cents(contracts[at]) + ceilings(result.others, contracts)

  var total: Money = contracts[at].ceiling else 0
  var highest_authority = authorities[at].amount
  for count, other in others {
    invariant every done in others[..count] {
      done < authorities.size and authorities[done].amount <= highest_authority
    }

    invariant authorities[at].amount == highest_authority or any done in others[..count] {
      done < authorities.size and authorities[done].amount == highest_authority
    }

    if contracts[other].ceiling is some(ceiling) { total += ceiling }
    highest_authority = max(highest_authority, authorities[other].amount)
  }

  Sum { others, total, highest_authority }
}

fn positions_of(contracts: [Contract]) -> List<Size> {
  claim is_selection(result, contracts.size), every at in 0..contracts.size { result.has(at) }

  List.filled_by(contracts.size, at => at)
}

// What each contract's approver held on the day they signed.
fn authorities_of(contracts: [Contract], powers: Powers) -> List<Authority> {
  claim result.size == contracts.size
  claim every at, contract in contracts {
    result[at] == powers.authority(contract.approver.key, contract.signed)
  }

  var authorities = List.filled(contracts.size, Authority { amount: 0, chain: [] })
  var cache = DayCache(powers)
  by_day = positions_of(contracts).sorted_by(at => contracts[at].signed)
  for count, at in by_day {
    invariant every done in by_day[..count] {
      authorities[done] == powers.authority(contracts[done].approver.key, contracts[done].signed)
    }

    contract = contracts[at]
    authorities[at] = cache.authority(contract.approver.key, contract.signed)
  }

  authorities
}
