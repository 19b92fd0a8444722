import ./authority { Powers }
import ./limits { Limits }
import ./records { Contract }
import ./samples { contract, limit, order, relation }
import ./suppliers { Suppliers }

// Bea may approve 20,000, and nobody else anything.
fn covers(orders: [Order], signed: [Contract]) -> List<Cover> {
  powers = Powers { limits: Limits([limit("Bea", 20_000)]), delegations: [] }
  standings = contracts.review(signed, powers, Suppliers([relation("Acme", "Apex")]), 14)
  var ledger = Ledger(standings)
  orders.map(each => ledger.enter(each))
}

test "an order is given the first reason that applies" {
  var cited = contract("c", 20, 100, "Ann", from: 10, until: 30)
  var bought = order("a", 9, 100.01, supplier: "Apex", project: "", contract: 0)
  expect covers([bought], [cited]) == [:not_covered(:not_honored)]
  cited = contract("c", 20, 100, from: 10, until: 30)
  expect covers([bought], [cited]) == [:not_covered(:another_supplier)]
  bought.supplier = "ACME™."
  expect covers([bought], [cited]) == [:not_covered(:another_project)]
  bought.project = cited.project
  expect covers([bought], [cited]) == [:not_covered(:outside_period)]
  bought.date = samples.day(19)
  expect covers([bought], [cited]) == [:not_covered(:before_signing)]
  bought.date = samples.day(20)
  expect covers([bought], [cited]) == [:not_covered(:over_ceiling)]
  bought.amount = 100
  expect covers([bought], [cited]) == [:covered]
}

test "both ends of a period are inside it" {
  expect covers([9, 10, 30, 31].map(day => order("{day}", day, 1, contract: 0)), [
    contract("c", 0, 100, from: 10, until: 30),
  ]) == [:not_covered(:outside_period), :covered, :covered, :not_covered(:outside_period)]
}

test "no order is too late for a contract with no end, but one can be too early" {
  expect covers([9, 10, 2_000_000].map(day => order("{day}", day, 1, contract: 0)), [
    contract("c", 0, 100, from: 10, until: none),
  ]) == [:not_covered(:outside_period), :covered, :covered]
}

test "only a contract's own covered orders use up its ceiling, and a smaller one may still fit" {
  orders = [
    order("a", 0, 60, contract: 0),
    order("b", 1, 40, supplier: "Bolt", contract: 0),
    order("c", 2, 40),
    order("d", 3, 100, contract: 1),
    order("e", 4, 40.01, contract: 0),
    order("f", 5, 40, contract: 0),
    order("g", 6, 0.01, contract: 0),
  ]
  expect covers(orders, [contract("c", 0, 100), contract("d", 0, 100)]) == [
    :covered,
    :not_covered(:another_supplier),
    :cites_none,
    :covered,
    :not_covered(:over_ceiling),
    :covered,
    :not_covered(:over_ceiling),
  ]
}

test "a contract with no ceiling covers no more than its approver could approve" {
  orders = [
    order("a", 0, 19_000, contract: 0),
    order("b", 1, 1000.01, supplier: "Bolt", contract: 0),
    order("c", 2, 1000.01, contract: 0),
    order("d", 3, 1000, contract: 0),
    order("e", 4, 0.01, contract: 0),
  ]
  expect covers(orders, [contract("c", 0, none)]) == [
    :covered,
    :not_covered(:another_supplier),
    :not_covered(:over_authority),
    :covered,
    :not_covered(:over_authority),
  ]
}

test "an order that's over both a ceiling and the authority is over the ceiling" {
  expect covers([order("a", 0, 20_000.01, contract: 0)], [contract("c", 0, 20_000)])
    == [:not_covered(:over_ceiling)]
}
