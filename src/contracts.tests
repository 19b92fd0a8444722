import ./limits { Limits }
import ./records { Delegation }
import ./samples { contract, delegation, limit, relation }

// The ids of the honored contracts, in an office where Ann and Cy may approve 5,000 and Bea 20,000.
fn honored(contracts: [Contract], take delegations: List<Delegation> = []) -> Text {
  limits = Limits([limit("Ann", 5000), limit("Cy", 5000), limit("Bea", 20_000)])
  review(contracts, Powers { limits, delegations }, Suppliers([relation("Acme", "Apex")]), 14)
    .filter(standing => standing.is_honored())
    .map(standing => standing.contract.id)
    .join(" ")
}

test "a contract is honored up to its approver's authority on the day they signed" {
  expect honored([contract("a", 10, 5000, "Ann")]) == "a"
  expect honored([contract("a", 10, 5000.01, "Ann")]) == ""
  expect honored([contract("a", 10, 0.01, "Zed")]) == ""

  lent = [delegation("Bea", "Ann", 9000, from: 10, until: 10)]
  expect honored([contract("a", 10, 9000, "Ann")], lent) == "a"
  expect honored([contract("a", each(9, 11), 9000, "Ann")], lent) == ""
}

test "contracts are added if their supplier, project and dates are close enough" {
  first = contract("a", 20, 2500, "Ann")
  expect honored([first, contract("b", 20, 2500, "Cy")]) == "a b"

  close = each(
    contract("b", 6, 2500.01, "Cy"),
    contract("b", 34, 2500.01, "Cy"),
    contract("b", 20, 2500.01, "Cy", supplier: "APEX"),
    contract("b", 20, 2500.01, "Cy", project: "REFIT"),
    contract("b", 20, 2500.01, "Cy", project: ""),
  )
  expect honored([first, close]) == ""

  apart = each(
    contract("b", 5, 5000, "Cy"),
    contract("b", 35, 5000, "Cy"),
    contract("b", 20, 5000, "Cy", supplier: "Bolt"),
    contract("b", 20, 5000, "Cy", project: "Zoo"),
  )
  expect honored([first, apart]) == "a b"
}

test "each contract is added to its own neighbors, and not to theirs" {
  expect honored([0, 10, 20].map(day => contract("{day}", day, 2000, "Ann"))) == "0 20"
  projects = ["Refit", "", "Zoo"].map(name => contract("<{name}>", 0, 2000, "Ann", project: name))
  expect honored(projects) == "<Refit> <Zoo>"
}

test "another contract's approver can answer for the sum, but not for a ceiling" {
  senior = contract("s", 0, 10_000, "Bea")
  expect honored([senior, contract("a", 1, 5000, "Ann")]) == "s a"
  expect honored([senior, contract("a", 1, 5000.01, "Ann")]) == "s"
}

test "a contract that isn't honored is still added to the others" {
  expect honored([contract("s", 0, 10_000, "Bea"), contract("a", 1, 10_000.01, "Ann")]) == ""
}

test "for the sum, each approver's authority is that of the day they signed" {
  pair = [contract("a", 0, 4000, "Ann"), contract("b", 5, 4000, "Cy")]
  expect honored(pair, [delegation("Bea", "Cy", none, from: 5, until: 5)]) == "a b"
  expect honored(pair, [delegation("Bea", "Ann", none, from: 5, until: 5)]) == ""
}

test "a contract with no ceiling needs some authority on the day it was signed" {
  expect honored([contract("a", 10, none, "Ann")]) == "a"
  expect honored([contract("a", 10, none, "Zed")]) == ""

  lent = [delegation("Bea", "Zed", 0.01, from: 10, until: 10)]
  expect honored([contract("a", 10, none, "Zed")], lent) == "a"
  expect honored([contract("a", each(9, 11), none, "Zed")], lent) == ""
  expect honored([contract("a", 10, none, "Zed")], [delegation("Bea", "Zed", 0)]) == ""
}

test "a contract with no ceiling isn't honored if any other is close, honored or not" {
  open = contract("a", 20, none)
  ceiling: Money? = each(none, 0, 5000.01)
  close = each(
    contract("b", 6, ceiling, "Ann"),
    contract("b", 34, ceiling, "Ann"),
    contract("b", 20, ceiling, "Ann", supplier: "APEX"),
    contract("b", 20, ceiling, "Ann", project: ""),
  )
  expect honored([open, close]) == if ceiling == 0 { "b" } else { "" }

  apart = each(
    contract("b", 5, ceiling, "Ann"),
    contract("b", 35, ceiling, "Ann"),
    contract("b", 20, ceiling, "Ann", supplier: "Bolt"),
    contract("b", 20, ceiling, "Ann", project: "Zoo"),
  )
  expect honored([open, apart]).starts_with("a")
}

test "a senior's contract with no ceiling doesn't answer for the sum of others" {
  pair = [contract("a", 0, 4000, "Ann"), contract("b", 0, 4000, "Cy")]
  expect honored(pair + [contract("s", 0, 0)]) == "a b s"
  expect honored(pair + [contract("s", 0, none)]) == ""
}
