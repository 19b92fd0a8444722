// Puts beside each order the facts that the audit compares, and says which orders belong together.
import time
import ./authority { Authority, Powers, Raised }
import ./records { Money, Order }
import ./suppliers { Suppliers }
import ./wording { Percent, Wording }

// `own_limit` and `authority` are what the order's approver held on its date, without and with
// delegations.
pub data Entry {
  order: Order,
  family: Text,
  wording: Wording,
  own_limit: Money,
  authority: Authority,
}

pub type Days = Int where it >= 0

// How close and how alike orders have to be to form a group.
pub data Closeness { window_days: Days, min_similarity: Percent }

// The orders of each project and supplier family come out side by side, by date and then by id.
pub fn prepare(orders: [Order], powers: Powers, suppliers: Suppliers) -> List<Entry> {
  claim is_permutation(result.map(entry => entry.order), orders)
  claim every entry in result {
    entry.authority == powers.authority(entry.order.approver.key, entry.order.date)
  }

  var entries = List<Entry>()
  var day: time.Date? = none, raised = Raised()
  by_date = orders.sorted_by(order => (order.date, order.id[..]))
  for at, order in by_date {
    invariant entries.map(entry => entry.order) == by_date[..at]
    invariant if day is some(known) { identical(raised, powers.raised_on(known)) }
    invariant every entry in entries {
      entry.authority == powers.authority(entry.order.approver.key, entry.order.date)
    }

    if day != order.date {
      day = order.date
      raised = powers.raised_on(order.date)
    }

    entries.push(Entry {
      order,
      family: suppliers.family(order.supplier),
      wording: Wording(order.description),
      own_limit: powers.limits.amount(order.approver.key, order.date),
      authority: powers.held(raised, order.approver.key, order.date),
    })
  }

  entries.sort_by(entry => (entry.order.project.key[..], entry.family[..]))
  entries
}

pub fn Entry.days_until(self, later: Entry) -> Int {
  time.days_between(@order.date, later.order.date)
}

// Whether `later` is for the same project and supplier family, and within the window.
pub fn Closeness.reaches(self, first: Entry, later: Entry) -> Bool {
  0 <= first.days_until(later) <= @window_days
    and first.order.project.key == later.order.project.key
    and first.family == later.family
}

// Each order is compared with its group's first, and not with its neighbor. Otherwise a year of
// ordinary buying could chain into one huge group.
pub fn Closeness.joins(self, first: Entry, later: Entry) -> Bool {
  @reaches(first, later) and first.wording.similarity(later.wording) >= @min_similarity
}
