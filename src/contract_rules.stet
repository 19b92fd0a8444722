// The terms in which the claims say which contracts are honored, and which orders are covered.
import time
import ./contracts { Standing }
import ./coverage { Cover, Reason }
import ./entries { Entry }
import ./findings { is_selection }
import ./records { Contract, Order }
import ./spelling { supplier_key }
import ./suppliers { Suppliers }

// For contracts with the same or a related supplier, whether each is close to the other.
pub spec fn is_close(one: Contract, other: Contract, window_days: Int) -> Bool {
  -window_days <= time.epoch_day(one.signed) - time.epoch_day(other.signed) <= window_days
    and (one.project.key == "" or other.project.key == "" or one.project.key == other.project.key)
}

// A contract that has a ceiling is judged as if those with none weren't there.
pub spec fn counts_against(judged: Contract, other: Contract, window_days: Int) -> Bool {
  is_close(judged, other, window_days) and (judged.ceiling is none or other.ceiling is not none)
}

// `others` has each contract that counts against the one at `at`, just once, and no more.
pub spec fn are_added_to(
  others: [Size],
  at: Int,
  contracts: [Contract],
  suppliers: Suppliers,
  window_days: Int,
) -> Bool {
  0 <= at < contracts.size
    and is_selection(others, contracts.size)
    and every position, other in contracts {
      others.has(position)
        == (position != at
          and suppliers.family(other.supplier) == suppliers.family(contracts[at].supplier)
          and counts_against(contracts[at], other, window_days))
    }
}

pub spec fn ceiling_cents(contract: Contract) -> Int { contract.ceiling?.units else 0 }

pub spec fn ceilings(positions: [Size], contracts: [Contract]) -> Int {
  positions.sum(position => contracts.get(position)?.ceiling?.units else 0)
}

// The contract's approver had authority for its ceiling, and they or the approver of one of the
// others had authority for the combined ceiling. With no ceiling, its approver had some authority,
// and there are no others.
pub spec fn deserves_honor(standing: Standing, all: [Standing]) -> Bool {
  ceiling = standing.contract.ceiling
    else return standing.authority.amount.units >= 1 and standing.others.size == 0
  ceiling <= standing.authority.amount
    and (standing.combined_ceiling <= standing.authority.amount or any other in standing.others {
      other < all.size and standing.combined_ceiling <= all[other].authority.amount
    })
}

// The first reason why the contract doesn't cover the order, leaving its amount aside.
pub spec fn mismatch(order: Order, standing: Standing) -> Reason? {
  terms = standing.contract
  if not standing.is_honored() {
    :not_honored
  } else if supplier_key(terms.supplier) != supplier_key(order.supplier) {
    :another_supplier
  } else if not (terms.project.key == "" or terms.project.key == order.project.key) {
    :another_project
  } else if not (terms.from <= order.date <= (terms.until else order.date)) {
    :outside_period
  } else if terms.signed > order.date {
    :before_signing
  } else {
    none
  }
}

// The cents that the order adds to what the contract at `at` covers.
pub spec fn charge(entry: Entry, at: Int) -> Int {
  if entry.cover is :covered and entry.order.contract is some(cited) and cited == at {
    entry.order.amount.units
  } else {
    0
  }
}

pub spec fn covered_cents(at: Int, all: [Entry]) -> Int { all.sum(entry => charge(entry, at)) }

pub spec fn is_no_later(one: Order, other: Order) -> Bool {
  one.date < other.date or (one.date == other.date and one.id <= other.id)
}

// The same, of just the orders that come no later than `order`.
pub spec fn covered_cents_so_far(order: Order, at: Int, all: [Entry]) -> Int {
  all.sum(entry => if is_no_later(entry.order, order) { charge(entry, at) } else { 0 })
}

// An order that cites a contract is covered, or else it's given the first reason that applies.
// `spent` is the cents that the contract had covered so far.
pub spec fn is_right(cover: Cover, order: Order, standing: Standing, spent: Int) -> Bool {
  match cover {
    :cites_none => false
    :covered => mismatch(order, standing) is none
    :not_covered(:over_ceiling) => mismatch(order, standing) is none
      and standing.contract.ceiling is some(ceiling)
      and spent + order.amount.units > ceiling.units
    :not_covered(:over_authority) => mismatch(order, standing) is none
      and standing.contract.ceiling is none
      and spent + order.amount.units > standing.authority.amount.units
    :not_covered(reason) => mismatch(order, standing) == reason
  }
}

pub spec fn has_right_cover(entry: Entry, all: [Entry], standings: [Standing]) -> Bool {
  cited = entry.order.contract else return entry.cover is :cites_none
  cited < standings.size
    and is_right(
      entry.cover,
      entry.order,
      standings[cited],
      covered_cents_so_far(entry.order, cited, all),
    )
}

// The contract allows this many cents of orders.
pub spec fn allows(standing: Standing, spent: Int) -> Bool {
  spent == 0
    or (standing.is_honored()
      and 0 < spent <= standing.authority.amount.units
      and spent <= (standing.contract.ceiling?.units else spent))
}
