import ./samples { relation }

test "a supplier is the same however it's punctuated" {
  suppliers = Suppliers([])
  expect suppliers.family("Acme, Inc.") == suppliers.family("ACME Inc")
  expect suppliers.family("Acme") != suppliers.family("Apex")
  expect suppliers.path("Acme, Inc.", "ACME Inc") == []
}

test "relations hold both ways, and through others" {
  rows = [relation("Acme", "Apex"), relation("Zed", "apex"), relation("Bolt", "Nut")]
  suppliers = Suppliers(rows)
  expect suppliers.family("Zed") == suppliers.family("Acme")
  expect suppliers.family(each("Bolt", "Stranger")) != suppliers.family("Acme")
  expect suppliers.path("Zed", "Acme") == [rows[1], rows[0]]
}

test "a circle, or a supplier related to itself, does no harm" {
  rows = [relation("A", "A"), relation("A", "B"), relation("B", "C"), relation("C", "A")]
  expect Suppliers(rows).path("A", "C") == [rows[3]]
}

type Firm = a | b | c | d | e | f

// The claims take a supplier's family on trust, so it's compared here with a plain search.
test "suppliers are of one family just if relations lead from one to the other" (
  ties: List<(Firm, Firm)>,
) {
  suppliers = Suppliers(ties.map(((one, other)) => relation(one.name, other.name.upper_ascii())))
  for start in Firm.all {
    var reached = Set.of([start])
    for _ in Firm.all {
      for (one, other) in ties {
        if reached.has(one) or reached.has(other) { reached.extend([one, other]) }
      }
    }

    for firm in Firm.all {
      expect (suppliers.family(start.name) == suppliers.family(firm.name)) == reached.has(firm)
      if not reached.has(firm) { continue }
      var at = supplier_key(start.name)
      for tie in suppliers.path(start.name, firm.name) {
        expect at == supplier_key(tie.supplier) or at == supplier_key(tie.related_to)
        at = supplier_key(
          if at == supplier_key(tie.supplier) { tie.related_to } else { tie.supplier }
        )
      }

      expect at == supplier_key(firm.name)
    }
  }
}
