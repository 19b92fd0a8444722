// Decides which orders are covered by the contracts that they cite.
import ./contracts { Standing }
import ./records { Money, Order }
import ./suppliers

pub table Reason   | text: Str {
  not_honored      | "contract not honored"
  another_supplier | "another supplier"
  another_project  | "another project"
  outside_period   | "outside its period"
  before_signing   | "before it was signed"
  over_ceiling     | "over the ceiling"
}

pub type Cover = cites_none | covered | not_covered(Reason)

// `orders` have to be by date and then by id, since the earlier have the first call on a ceiling.
pub fn decide(orders: [Order], standings: [Standing]) -> List<Cover> {
  supplier_keys = standings.map(standing => suppliers.key(standing.contract.supplier))
  var left = standings.map(standing => standing.contract.ceiling)
  var covers = List<Cover>()
  for order in orders {
    cited = order.contract else {
      covers.push(:cites_none)
      continue
    }

    if objection(order, standings[cited], supplier_keys[cited], left[cited]) is some(reason) {
      covers.push(:not_covered(reason))
    } else {
      covers.push(:covered)
      left[cited] -= order.amount
    }
  }

  covers
}

// The first reason why the contract doesn't cover the order. `left` is what remains of its ceiling.
fn objection(order: Order, standing: Standing, supplier_key: Str, left: Money) -> Reason? {
  contract = standing.contract
  if not standing.is_honored() { return :not_honored }
  if suppliers.key(order.supplier) != supplier_key { return :another_supplier }
  if not contract.is_for_any_project() and order.project.key != contract.project.key {
    return :another_project
  }

  if order.date < contract.from or order.date > contract.until { return :outside_period }
  if order.date < contract.signed { return :before_signing }
  if order.amount > left { return :over_ceiling }
  none
}
