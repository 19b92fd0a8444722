// Decides which orders are covered by the contracts that they cite.
import ./contract_rules { allows, is_right }
import ./contracts { Standing }
import ./records { Money, Order }
import ./spelling

pub table Reason   | text: Str {
  not_honored      | "contract not honored"
  another_supplier | "another supplier"
  another_project  | "another project"
  outside_period   | "outside its period"
  before_signing   | "before it was signed"
  over_ceiling     | "over the ceiling"
  over_authority   | "over the signer's authority"
}

pub type Cover = cites_none | covered | not_covered(Reason)

// `spent` is the total of the orders that each contract has covered so far.
pub type Ledger {
  pub readonly standings: [Standing],
  supplier_keys: List<Text>,
  pub readonly spent: List<Money>,
}
  claim @spent.size == @standings.size, @supplier_keys.size == @standings.size
  claim every at, standing in @standings {
    @supplier_keys[at] == spelling.supplier_key(standing.contract.supplier)
      and allows(standing, @spent[at].units)
  }

pub fn Ledger.new(standings: [Standing]) -> Ledger {
  claim result.standings == standings, every total in result.spent { total == 0 }

  Ledger {
    standings,
    supplier_keys: standings.map(standing => spelling.supplier_key(standing.contract.supplier)),
    spent: List.filled(standings.size, 0),
  }
}

// Orders have to come by date and then by id, since the earlier have the first call on a ceiling.
pub fn Ledger.enter(edit self, order: Order) -> Cover {
  claim @standings == old @standings
  claim if order.contract is some(cited) {
    cited < @standings.size
      and is_right(result, order, @standings[cited], (old @spent)[cited].units)
  } else {
    result is :cites_none
  }

  claim every at, total in @spent {
    total.units
      == (old @spent)[at].units
        + if result is :covered and order.contract == at { order.amount.units } else { 0 }
  }

  cited = order.contract else return :cites_none
  standing = @standings[cited]
  if objection(order, standing, @supplier_keys[cited], @spent[cited]) is some(reason) {
    return :not_covered(reason)
  }

  @spent[cited] += order.amount
  :covered
}

// The first reason why the contract doesn't cover the order.
fn objection(order: Order, standing: Standing, supplier_key: Str, spent: Money) -> Reason? {
  contract = standing.contract
  if not standing.is_honored() { return :not_honored }
  if spelling.supplier_key(order.supplier) != supplier_key { return :another_supplier }
  if not contract.is_for_any_project() and order.project.key != contract.project.key {
    return :another_project
  }

  if order.date < contract.from { return :outside_period }
  if contract.until is some(until) and order.date > until { return :outside_period }
  if order.date < contract.signed { return :before_signing }
  if contract.ceiling is some(ceiling) and order.amount > ceiling - spent { return :over_ceiling }

  // An honored ceiling is within this authority. Without one, a junior's contract could otherwise
  // hide a split of any size.
  if order.amount > standing.authority.amount - spent { return :over_authority }
  none
}
