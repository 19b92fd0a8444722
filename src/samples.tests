// Short ways to write records in tests. Days are counted from 2026-01-01, which is day 0.
import time { Date }
import ./records { Contract, Delegation, Limit, Money, Name, Order, Relation }

pub fn day(number: Int) -> Date {
  Date { year: 2026, month: 1, day: 1 }.plus_days(number) else panic("the day is in range")
}

pub fn limit(holder: Str, amount: Money, from: Int = 0, until: Int? = none) -> Limit {
  Limit { holder: Name(holder), amount, from: day(from), until: until.map(last => day(last)) }
}

pub fn delegation(
  giver: Str,
  receiver: Str,
  cap: Money?,
  from: Int = 0,
  until: Int = 999,
) -> Delegation {
  Delegation {
    giver: Name(giver),
    receiver: Name(receiver),
    cap,
    from: day(from),
    until: day(until),
  }
}

pub fn relation(supplier: Str, related_to: Str) -> Relation {
  Relation { supplier, related_to, reason: "same owner" }
}

pub fn order(
  id: Str,
  on: Int,
  amount: Money,
  approver: Str = "Ann",
  description: Str = "Laptops",
  supplier: Str = "Acme",
  project: Str = "Refit",
  contract: Size? = none,
) -> Order {
  Order {
    id,
    date: day(on),
    supplier,
    project: Name(project),
    description,
    amount,
    approver: Name(approver),
    contract,
  }
}

pub fn contract(
  id: Str,
  signed: Int,
  ceiling: Money?,
  approver: Str = "Bea",
  supplier: Str = "Acme",
  project: Str = "Refit",
  from: Int = 0,
  until: Int? = 999,
) -> Contract {
  Contract {
    id,
    supplier,
    project: Name(project),
    ceiling,
    from: day(from),
    until: until.map(last => day(last)),
    approver: Name(approver),
    signed: day(signed),
  }
}
