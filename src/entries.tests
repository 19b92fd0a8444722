import ./limits { Limits }
import ./samples { delegation, limit, order, relation }

fn prepared(orders: [Order]) -> List<Entry> {
  powers = Powers {
    limits: Limits([limit("Ann", 5000), limit("Bea", 20_000)]),
    delegations: [delegation("Bea", "Ann", none, 5, 5)],
  }

  prepare(orders, [], powers, Suppliers([relation("Acme", "Apex")]))
}

test "orders are sorted by project, family and date, each with its own day's authority" {
  entries = prepared([
    order("a", 6, 1),
    order("b", 5, 1, project: "Zoo"),
    order("c", 5, 1, supplier: "Bolt"),
    order("d", 5, 1, supplier: "Apex"),
    order("e", 4, 1),
  ])
  expect entries.map(entry => "{entry.order.id} {entry.authority.amount}")
    == ["e 5000.00", "d 20000.00", "a 5000.00", "c 20000.00", "b 20000.00"]
}

fn joins_first(later: Order) -> Bool {
  Closeness { window_days: 14, min_similarity: 50 }.joins(
    prepared([order("first", 0, 1, description: "Office chairs")])[0],
    prepared([later])[0],
  )
}

test "an order joins another only if time, project, supplier and description all agree" {
  expect joins_first(order("x", each(0, 14), 9, "Bea", "Office desks", "Apex", "REFIT"))
  expect not joins_first(order("x", each(-1, 15), 1, description: "Office chairs"))
  expect not joins_first(order("x", 1, 1, description: "Office standing desks"))
  expect not joins_first(order("x", 1, 1, description: "Office chairs", supplier: "Bolt"))
  expect not joins_first(order("x", 1, 1, description: "Office chairs", project: "Zoo"))
}
