// Decides which contracts are honored: those that were signed with enough authority, and that
// aren't themselves parts of a split.
import time
import ./authority { Authority, Powers }
import ./records { Contract, Money }
import ./suppliers { Suppliers }

// `authority` is what the contract's approver held on the day they signed. `others` are the
// positions of the contracts that were added to it. The last two fields are for it and them
// together.
pub data Standing {
  contract: Contract,
  authority: Authority,
  others: List<Size>,
  combined_ceiling: Money,
  highest_authority: Money,
}

pub fn Standing.is_honored(self) -> Bool {
  @contract.ceiling <= @authority.amount and @combined_ceiling <= @highest_authority
}

// No sum can overflow, since the input is refused unless the total of all ceilings fits.
pub fn review(
  contracts: [Contract],
  powers: Powers,
  suppliers: Suppliers,
  window_days: Int,
) -> List<Standing> {
  authorities = authorities_of(contracts, powers)
  families = contracts.map(contract => suppliers.family(contract.supplier))
  by_family = positions_of(contracts).group_by(at => families[at])

  var standings = List<Standing>()
  for at, contract in contracts {
    others = by_family[families[at]].filter(other => {
      other != at and overlaps(contract, contracts[other], window_days)
    })

    together = [at] + others
    standings.push(Standing {
      contract,
      authority: authorities[at],
      others,
      combined_ceiling: together.sum(each => contracts[each].ceiling),
      highest_authority: together.map(each => authorities[each].amount).max()
        else panic("the contract itself is among them"),
    })
  }

  standings
}

fn positions_of(contracts: [Contract]) -> List<Size> { List.filled_by(contracts.size, at => at) }

// Each day's delegations are worked out once, however many contracts were signed on it.
fn authorities_of(contracts: [Contract], powers: Powers) -> List<Authority> {
  var authorities = List.filled(contracts.size, Authority { amount: 0, chain: [] })
  for day, signed in positions_of(contracts).group_by(at => contracts[at].signed) {
    raised = powers.raised_on(day)
    for at in signed {
      authorities[at] = powers.held(raised, contracts[at].approver.key, day)
    }
  }

  authorities
}

// Whether the two were signed within the window, and could be for the same project.
fn overlaps(one: Contract, other: Contract, window_days: Int) -> Bool {
  (one.project.key == other.project.key or one.is_for_any_project() or other.is_for_any_project())
    and time.days_between(one.signed, other.signed).abs() <= window_days
}
