// The terms in which the claims say which contracts are honored, and which orders are covered.
import time
import ./contracts { Neighbors, Standing }
import ./coverage { Cover, Reason }
import ./entries { Entry }
import ./findings { is_selection }
import ./records { Contract, Order }
import ./spelling { supplier_key }
import ./suppliers { Suppliers }

pub spec fn is_close_in_time_and_project(one: Contract, other: Contract, window_days: Int) -> Bool {
  -window_days <= time.epoch_day(one.signed) - time.epoch_day(other.signed) <= window_days
    and (one.project.key == "" or other.project.key == "" or one.project.key == other.project.key)
}

pub spec fn is_close(
  one: Contract,
  other: Contract,
  suppliers: Suppliers,
  window_days: Int,
) -> Bool {
  suppliers.family(other.supplier) == suppliers.family(one.supplier)
    and is_close_in_time_and_project(one, other, window_days)
}

// A contract that has a ceiling is judged as if those with none weren't there.
pub spec fn is_added(
  judged: Contract,
  other: Contract,
  suppliers: Suppliers,
  window_days: Int,
) -> Bool {
  other.ceiling is not none and is_close(judged, other, suppliers, window_days)
}

// `others` has each other contract that's close to the one at `at`, just once, and no more.
pub spec fn are_close_to(
  others: [Size],
  at: Int,
  contracts: [Contract],
  suppliers: Suppliers,
  window_days: Int,
) -> Bool {
  0 <= at < contracts.size
    and is_selection(others, contracts.size)
    and every position, other in contracts {
      others.has(position)
        == (position != at and is_close(contracts[at], other, suppliers, window_days))
    }
}

// The same, of those that are added to it.
pub spec fn are_added_to(
  others: [Size],
  at: Int,
  contracts: [Contract],
  suppliers: Suppliers,
  window_days: Int,
) -> Bool {
  0 <= at < contracts.size
    and is_selection(others, contracts.size)
    and every position, other in contracts {
      others.has(position)
        == (position != at and is_added(contracts[at], other, suppliers, window_days))
    }
}

pub spec fn has_right_neighbors(
  neighbors: Neighbors,
  at: Int,
  contracts: [Contract],
  suppliers: Suppliers,
  window_days: Int,
) -> Bool {
  match neighbors {
    :added(sum) => are_added_to(sum.others, at, contracts, suppliers, window_days)
      and contracts[at].ceiling is some(ceiling)
      and sum.total.units == ceiling.units + ceilings(sum.others, contracts)
    :close(others) =>
      are_close_to(others, at, contracts, suppliers, window_days) and contracts[at].ceiling is none
  }
}

pub spec fn ceiling_cents(contract: Contract) -> Int { contract.ceiling?.units else 0 }

pub spec fn ceilings(positions: [Size], contracts: [Contract]) -> Int {
  positions.sum(position => contracts.get(position)?.ceiling?.units else 0)
}

// The contract's approver had authority for its ceiling, and they or the approver of one that's
// added to it had authority for the sum. With no ceiling, its approver had some authority, and no
// other is close.
pub spec fn deserves_honor(standing: Standing, all: [Standing]) -> Bool {
  held = standing.authority.amount
  match standing.neighbors {
    :added(sum) => ceiling_cents(standing.contract) <= held.units
      and (sum.total <= held or any other in sum.others {
        other < all.size and sum.total <= all[other].authority.amount
      })
    :close(others) => held.units >= 1 and others.size == 0
  }
}

// The first reason why the contract doesn't cover the order, leaving its amount aside.
pub spec fn mismatch(order: Order, standing: Standing) -> Reason? {
  terms = standing.contract
  if not standing.is_honored() {
    :not_honored
  } else if supplier_key(terms.supplier) != supplier_key(order.supplier) {
    :another_supplier
  } else if not (terms.project.key == "" or terms.project.key == order.project.key) {
    :another_project
  } else if not (terms.from <= order.date <= (terms.until else order.date)) {
    :outside_period
  } else if terms.signed > order.date {
    :before_signing
  } else {
    none
  }
}

// The cents that the order adds to what the contract at `at` covers.
pub spec fn charge(entry: Entry, at: Int) -> Int {
  if entry.cover is :covered and entry.order.contract is some(cited) and cited == at {
    entry.order.amount.units
  } else {
    0
  }
}

pub spec fn covered_cents(at: Int, all: [Entry]) -> Int { all.sum(entry => charge(entry, at)) }

pub spec fn is_no_later(one: Order, other: Order) -> Bool {
  one.date < other.date or (one.date == other.date and one.id <= other.id)
}

// The same, of just the orders that come no later than `order`.
pub spec fn covered_cents_so_far(order: Order, at: Int, all: [Entry]) -> Int {
  all.sum(entry => if is_no_later(entry.order, order) { charge(entry, at) } else { 0 })
}

// An order that cites a contract is covered, or else it's given the first reason that applies.
// `spent` is the cents that the contract had covered so far.
pub spec fn is_right(cover: Cover, order: Order, standing: Standing, spent: Int) -> Bool {
  match cover {
    :cites_none => false
    :covered => mismatch(order, standing) is none
    :not_covered(:over_ceiling) => mismatch(order, standing) is none
      and standing.contract.ceiling is some(ceiling)
      and spent + order.amount.units > ceiling.units
    :not_covered(:over_authority) => mismatch(order, standing) is none
      and standing.contract.ceiling is none
      and spent + order.amount.units > standing.authority.amount.units
    :not_covered(reason) => mismatch(order, standing) == reason
  }
}

pub spec fn has_right_cover(entry: Entry, all: [Entry], standings: [Standing]) -> Bool {
  cited = entry.order.contract else return entry.cover is :cites_none
  cited < standings.size
    and is_right(
      entry.cover,
      entry.order,
      standings[cited],
      covered_cents_so_far(entry.order, cited, all),
    )
}

// The contract allows this many cents of orders.
pub spec fn allows(standing: Standing, spent: Int) -> Bool {
  spent == 0
    or (standing.is_honored()
      and 0 < spent <= standing.authority.amount.units
      and spent <= (standing.contract.ceiling?.units else spent))
}
