// Puts beside each order the facts that the audit compares, and says which orders belong together.
import time
import ./authority { Authority, DayCache, Powers }
import ./contract_rules {
  allows, charge, covered_cents, covered_cents_so_far, has_right_cover, is_no_later,
}
import ./contracts { Standing }
import ./coverage { Cover, Ledger }
import ./records { Money, Order }
import ./suppliers { Suppliers }
import ./wording { Percent, Wording, shared_percent }

part proofs/entries

// `own_limit` and `authority` are what the order's approver held on its date, without and with
// delegations.
pub data Entry {
  order: Order,
  family: Text,
  wording: Wording,
  own_limit: Money,
  authority: Authority,
  cover: Cover,
}

pub fn Entry.is_covered(self) -> Bool { @cover is :covered }

pub type Days = Int where it >= 0

// How close and how alike orders have to be to form a group.
pub data Closeness { window_days: Days, min_similarity: Percent }

pub spec fn days_apart(first: Entry, later: Entry) -> Int {
  time.epoch_day(later.order.date) - time.epoch_day(first.order.date)
}

pub spec fn is_same_account(one: Entry, other: Entry) -> Bool {
  one.order.project.key == other.order.project.key and one.family == other.family
}

pub spec fn Closeness.is_near(self, first: Entry, later: Entry) -> Bool {
  is_same_account(first, later) and 0 <= days_apart(first, later) <= @window_days
}

pub spec fn Closeness.is_near_and_alike(self, first: Entry, later: Entry) -> Bool {
  @is_near(first, later) and shared_percent(first.wording, later.wording) >= @min_similarity
}

// `entry` is like `other`, and within the window before or after it.
pub spec fn Closeness.is_beside(self, other: Entry, entry: Entry) -> Bool {
  (@is_near(other, entry) or @is_near(entry, other))
    and shared_percent(other.wording, entry.wording) >= @min_similarity
}

// The orders of each project and supplier family are side by side, and in order of date.
pub spec fn is_arranged(all: [Entry]) -> Bool {
  every k in 0..all.size {
    every i in 0..k {
      if is_same_account(all[i], all[k]) {
        days_apart(all[i], all[k]) >= 0 and every j in i..k { is_same_account(all[i], all[j]) }
      }
    }
  }
}

// What's beside the order is true of it.
pub spec fn Entry.is_true_to(self, powers: Powers, suppliers: Suppliers) -> Bool {
  @family == suppliers.family(@order.supplier)
    and @wording == Wording(@order.description)
    and @own_limit == powers.limits.amount(@order.approver.key, @order.date)
}

// The orders of each project and supplier family come out side by side, by date and then by id.
pub fn prepare(
  orders: [Order],
  standings: [Standing],
  powers: Powers,
  suppliers: Suppliers,
) -> List<Entry> {
  claim is_permutation(result.map(entry => entry.order), orders)
  claim every entry in result {
    entry.authority == powers.authority(entry.order.approver.key, entry.order.date)
  }

  claim every entry in result { entry.is_true_to(powers, suppliers) }
  claim is_arranged(result)
  claim every entry in result { has_right_cover(entry, result, standings) }
  claim every at, standing in standings { allows(standing, covered_cents(at, result)) }

  var entries = List<Entry>(), ledger = Ledger(standings), cache = DayCache(powers)
  by_date = orders.sorted_by(order => (order.date, order.id[..]))
  for at, order in by_date {
    invariant entries.map(entry => entry.order) == by_date[..at]
    invariant identical(cache.powers, powers)
    invariant every entry in entries {
      entry.authority == powers.authority(entry.order.approver.key, entry.order.date)
    }

    invariant every entry in entries { entry.is_true_to(powers, suppliers) }
    invariant ledger.standings == standings
    invariant every cited, total in ledger.spent { total.units == covered_cents(cited, entries) }
    invariant every entry in entries { has_right_cover(entry, entries, standings) }

    spec before = entries
    entries.push(Entry {
      order,
      family: suppliers.family(order.supplier),
      wording: Wording(order.description),
      own_limit: powers.limits.amount(order.approver.key, order.date),
      authority: cache.authority(order.approver.key, order.date),
      cover: ledger.enter(order),
    })

    proof covers_stay_right(before, entries[at], standings)
  }

  spec unsorted = entries
  arranged = arrange(entries)
  proof covers_survive_sorting(unsorted, arranged, standings)
  arranged
}

// The sort is stable, so the order of dates survives within each project and family.
fn arrange(take entries: List<Entry>) -> List<Entry> {
  proved require every k in 0..entries.size {
    every i in 0..k { days_apart(entries[i], entries[k]) >= 0 }
  }

  claim is_permutation(old entries, result), is_arranged(result)

  entries.sort_by(entry => (entry.order.project.key[..], entry.family[..]))
  entries
}

pub fn Entry.days_until(self, later: Entry) -> Int {
  claim result == days_apart(self, later)

  time.days_between(@order.date, later.order.date)
}

// Whether `later` is for the same project and supplier family, and within the window.
pub fn Closeness.reaches(self, first: Entry, later: Entry) -> Bool {
  claim result == @is_near(first, later)

  0 <= first.days_until(later) <= @window_days
    and first.order.project.key == later.order.project.key
    and first.family == later.family
}

// Each order is compared with its group's first, and not with its neighbor. Otherwise a year of
// ordinary buying could chain into one huge group.
pub fn Closeness.joins(self, first: Entry, later: Entry) -> Bool {
  claim result == @is_near_and_alike(first, later)

  @reaches(first, later) and first.wording.similarity(later.wording) >= @min_similarity
}
