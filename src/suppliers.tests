import ./samples { relation }

test "a supplier is the same however it's punctuated" {
  suppliers = Suppliers([])
  expect suppliers.family("Acme, Inc.") == suppliers.family("ACME Inc")
  expect suppliers.family("Acme") != suppliers.family("Apex")
  expect suppliers.path("Acme, Inc.", "ACME Inc") == []
}

test "relations hold both ways, and through others" {
  rows = [relation("Acme", "Apex"), relation("Zed", "apex"), relation("Bolt", "Nut")]
  suppliers = Suppliers(rows)
  expect suppliers.family("Zed") == suppliers.family("Acme")
  expect suppliers.family(each("Bolt", "Stranger")) != suppliers.family("Acme")
  expect suppliers.path("Zed", "Acme") == [rows[1], rows[0]]
}

test "a circle, or a supplier related to itself, does no harm" {
  rows = [relation("A", "A"), relation("A", "B"), relation("B", "C"), relation("C", "A")]
  expect Suppliers(rows).path("A", "C") == [rows[3]]
}
