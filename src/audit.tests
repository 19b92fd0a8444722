import ./limits { Limits }
import ./records { Contract, Delegation }
import ./samples { contract, delegation, limit, order, relation }

// Audits an office where Ann and Cy may approve 5,000 and Bea 20,000, and returns a line for each
// group.
fn found(
  orders: [Order],
  take delegations: List<Delegation> = [],
  contracts: [Contract] = [],
) -> List<Text> {
  limits = Limits([limit("Ann", 5000), limit("Cy", 5000), limit("Bea", 20_000)])
  findings = run(
    orders,
    contracts,
    Powers { limits, delegations },
    Suppliers([relation("Acme", "Apex")]),
    Closeness { window_days: 14, min_similarity: 50 },
  )
  findings.groups.map(group => {
    ids = group.members.map(member => findings.entries[member].order.id).join(" ")
    verdict = match group.verdict {
      :flagged => "flagged"
      :cleared(signer) => "cleared by {findings.entries[signer].order.id}:"
      :recurring(pace) => "every {pace.days} days"
      :leftover(partner, true) => "over, beside {findings.entries[partner].order.id}:"
      :leftover(partner, false) => "approved, beside {findings.entries[partner].order.id}:"
    }

    "{verdict} {ids} = {group.total}"
  })
}

test "one cent over the limit is flagged, and the limit itself isn't" {
  expect found([order("a", 0, 2500.10), order("b", 1, 2499.90)]) == []
  expect found([order("a", 0, 2500.10), order("b", 1, 2499.91)]) == ["flagged a b = 5000.01"]
}

test "no orders, or one order above the limit, is no split" {
  expect found([]) == []
  expect found([order("a", 0, 9000)]) == []
}

test "a split across related suppliers and across approvers is flagged" {
  expect found([order("b", 3, 4900, "Cy", supplier: "Apex"), order("a", 0, 4900)])
    == ["flagged a b = 9800.00"]
}

test "an approver with no limit has no authority" {
  expect found([order("a", 0, 1, "Zed"), order("b", 0, 1, "Zed")]) == ["flagged a b = 2.00"]
}

test "an early small order doesn't cut a split in two" {
  expect found([order("a", 0, 50), order("b", 14, 4900), order("c", 15, 4900)])
    == ["flagged b c = 9800.00"]
}

test "an order that could join two groups goes to the earlier" {
  expect found([
    order("a", 0, 4000),
    order("b", 10, 4000),
    order("c", 20, 4000),
    order("d", 30, 4000),
  ]) == ["flagged a b = 8000.00", "flagged c d = 8000.00"]
}

test "a group with a signature for its full total isn't flagged, whoever signed first" {
  juniors = [order("a", 1, 4900), order("b", 3, 4900)]
  expect found(juniors + [order("s", 0, 4900, "Bea")]) == ["cleared by s: s a b = 14700.00"]
  expect found(juniors + [order("s", each(1, 2), 4900, "Bea")])
    == ["cleared by s: a s b = 14700.00"]
  expect found(juniors + [order("s", each(3, 4), 4900, "Bea")])
    == ["cleared by s: a b s = 14700.00"]
}

test "a group within its approver's own limit isn't listed" {
  expect found([order("a", 0, 9000, "Bea"), order("b", 1, 9000, "Bea")]) == []
}

test "a cleared group is still listed when its signer's order is flagged with others" {
  orders = [
    order("a", 0, 4900),
    order("b", 0, 4900),
    order("s", 14, 9000, "Bea"),
    order("t", 20, 19_000, "Bea"),
  ]
  expect found(orders) == ["flagged s t = 28000.00", "cleared by s: a b = 9800.00"]
}

test "a senior's signature doesn't clear a total above their own authority" {
  expect found([order("s", 0, 19_000, "Bea"), order("a", 1, 4900)]) == ["flagged s a = 23900.00"]
}

test "a senior's signature doesn't clear orders beyond its group" {
  expect found([order("s", 0, 50, "Bea"), order("a", 14, 4900), order("b", 15, 4900)])
    == ["flagged a b = 9800.00"]
}

test "a delegation clears a group only while it's in force, and if its giver had enough" {
  orders = [order("a", 10, 4900), order("b", 11, 4900)]
  expect found(orders, [delegation("Bea", "Ann", 9800)]) == ["cleared by a: a b = 9800.00"]
  expect found(orders, [delegation("Bea", "Ann", 9800, from: 11)])
    == ["cleared by b: a b = 9800.00"]
  expect found(orders, [delegation("Bea", "Ann", 9800, until: 9)]) == ["flagged a b = 9800.00"]
  expect found(orders, [delegation("Cy", "Ann", 9800)]) == ["flagged a b = 9800.00"]
}

test "regular orders are set aside, and a split among them is still flagged" {
  weekly = List.filled_by(9, week => order("w{week}", 7 * week, 4000))
  pattern = "every 7 days w0 w1 w2 w3 w4 w5 w6 w7 w8 = 36000.00"
  expect found(weekly) == [pattern]
  expect found(weekly + [order("a", 22, 4100), order("b", 23, 4100)])
    == [pattern, "flagged a b = 8200.00"]
}

test "a few weekly installments aren't an established pattern" {
  expect found(List.filled_by(4, week => order("w{week}", 7 * week, 4900)))
    == ["flagged w0 w1 w2 = 14700.00", "over, beside w2: w3 = 4900.00"]
}

test "extra orders don't set a pattern's pace" {
  weekly = List.filled_by(12, week => order("w{week}", 7 * week, 4000))
  extras = [5, 12, 19].map(day => order("x{day}", day, 10))
  ids = weekly.map(each => each.id).join(" ")
  expect found(weekly + extras) == ["every 7 days {ids} = 48000.00"]

  // At a pace of five days, the first of these would be on time, and the second left alone.
  expect found(weekly + extras + [order("a", 80, 4000), order("b", 81, 4000)])
    == ["every 7 days {ids} = 48000.00", "flagged a b = 8000.00"]
}

test "a split can't end one pattern and begin the next" {
  orders = [0, 30, 60, 90, 91, 92, 120, 135, 150, 180].map(day => order("{day}", day, 4000))
  expect found(orders) == ["every 30 days 0 30 60 90 = 16000.00", "flagged 91 92 = 8000.00"]
}

test "a purchase that's split in two every month is flagged, even with ten days between the parts" {
  days = [0, 10, 31, 41, 59, 69]
  expect found(days.map(day => order("{day}", day, 4900)))
    == ["flagged 0 10 = 9800.00", "flagged 31 41 = 9800.00", "flagged 59 69 = 9800.00"]
}

test "two splits that are a month apart aren't a pattern with a pause" {
  expect found([0, 12, 45, 57].map(day => order("{day}", day, 4900)))
    == ["flagged 0 12 = 9800.00", "flagged 45 57 = 9800.00"]
}

test "a split isn't hidden by a character that can't be seen, or by a trademark sign" {
  twin = each(
    order("b", 1, 4900, project: "Refit\u{200b}"),
    order("b", 1, 4900, supplier: "\u{feff}Acme"),
    order("b", 1, 4900, description: "Lap\u{200b}tops"),
    order("b", 1, 4900, supplier: "Acme™"),
    order("b", 1, 4900, description: "Laptops™"),
  )
  expect found([order("a", 0, 4900), twin]) == ["flagged a b = 9800.00"]
}

test "a character that can't be seen doesn't take away an approver's authority" {
  expect found([order("a", 0, 4900, "Bea\u{200b}"), order("b", 1, 4900, "Bea\u{200b}")]) == []
}

test "a split isn't hidden by a plural, or by lettering its parts" {
  (one, other) = each(
    ("Lens", "Lenses"),
    ("Bus", "Buses"),
    ("Shelf", "Shelves"),
    ("Mouse", "Mice"),
    ("Стулья А-Б", "Стулья В-Г"),
  )
  expect found([order("a", 0, 4900, description: one), order("b", 1, 4900, description: other)])
    == ["flagged a b = 9800.00"]
}

// Ann's orders of 4,000 on days 0, 28, 56 and so on, which are set aside.
fn standing_orders() -> List<Order> { List.filled_by(7, beat => order("m{beat}", 28 * beat, 4000)) }

fn leftovers_among(orders: [Order]) -> List<Text> {
  found(orders).filter(line => line.contains("beside"))
}

test "a leftover group is listed for its partner's own limit too" {
  expect leftovers_among(standing_orders() + [order("x", 30, 1000, "Bea")]) == []
  expect leftovers_among(standing_orders() + [order("x", 30, 1000.01, "Bea")])
    == ["approved, beside m1: x = 1000.01"]
}

test "orders that are each too small to list add up beside their partner" {
  extras = [order("x", 18, 500), order("y", 38, 500.01)]
  expect leftovers_among(standing_orders() + extras[..1]) == []
  expect leftovers_among(standing_orders() + extras[1..]) == []
  expect leftovers_among(standing_orders() + extras) == ["over, beside m1: x y = 1000.01"]
}

test "a cleared or leftover order is nobody's partner" {
  cleared = [order("s", 0, 4900, "Bea"), order("a", 14, 4900)]
  expect found(cleared + [order("x", 15, 100)]) == ["cleared by s: s a = 9800.00"]

  flagged = [order("a", 0, 4900), order("b", 14, 4900)]
  expect leftovers_among(flagged + [order("x", 28, 4900), order("y", 29, 100)])
    == ["over, beside b: x = 4900.00"]
}

test "of a flagged group's signatures, only the partner's counts for a leftover group" {
  flagged = [order("s", 0, 19_000, "Bea"), order("a", 14, 4900)]
  expect leftovers_among(flagged + [order("x", 15, 4900)]) == ["over, beside a: x = 4900.00"]

  signed_late = [order("a", 0, 4900), order("b", 14, 4900), order("s", 14, 15_000, "Bea")]
  expect leftovers_among(signed_late + [order("x", 15, 5000)])
    == ["approved, beside s: x = 5000.00"]
  expect leftovers_among(signed_late + [order("x", 15, 5000.01)]) == ["over, beside s: x = 5000.01"]
}

test "of equal partners on one day, the first by id is taken" {
  orders = [order("a", 0, 1), order("9", 14, 4900), order("10", 14, 4900), order("x", 15, 4900)]
  expect leftovers_among(orders) == ["over, beside 10: x = 4900.00"]
}

test "a larger order that isn't alike doesn't hide a partner on the same day" {
  flagged = [
    order("a", 0, 1, description: "Laptops and docks"),
    order("b", 14, 4900, description: each("Docks", "Laptop docks, cables and bags")),
    order("c", 14, 4000, description: "Laptop docks"),
  ]
  expect leftovers_among(flagged + [order("x", 15, 4900)]) == ["over, beside c: x = 4900.00"]
}

// The same, where orders may cite one contract with Acme for 20,000.
fn found_under_contract(orders: [Order]) -> List<Text> {
  found(orders, contracts: [contract("c", 0, 20_000)])
}

test "a covered order joins no group, and its signature clears none" {
  split = [order("a", 1, 4900), order("b", 3, 4900)]
  expect found_under_contract(split + [order("s", each(0, 2, 4), 4900, "Bea", contract: 0)])
    == ["flagged a b = 9800.00"]
}

test "covered orders are neither part of a pattern nor extra orders in it" {
  covered = List.filled_by(20, beat => order("c{beat}", 7 * beat, 1000, contract: 0))
  expect found_under_contract(covered) == []

  monthly = List.filled_by(4, beat => order("m{beat}", 28 * beat + 1, 1000))
  expect found_under_contract(covered + monthly) == ["every 28 days m0 m1 m2 m3 = 4000.00"]
}

test "orders that aren't covered can be a pattern" {
  late = List.filled_by(4, beat => order("m{beat}", 1000 + 28 * beat, 1000, contract: 0))
  expect found_under_contract(late) == ["every 28 days m0 m1 m2 m3 = 4000.00"]
}

test "a covered partner's own signature counts for a leftover group, and the contract's doesn't" {
  expect found_under_contract([order("c", 0, 4900, contract: 0), order("x", 14, 100)]) == []
  expect found_under_contract([order("c", 0, 4900, contract: 0), order("x", 14, 100.01)])
    == ["over, beside c: x = 100.01"]
  expect found_under_contract([order("c", 0, 4900, "Bea", contract: 0), order("x", 14, 100.01)])
    == ["approved, beside c: x = 100.01"]
  expect found_under_contract([order("c", 0, 4900, contract: 0), order("x", 15, 4900)]) == []
}
