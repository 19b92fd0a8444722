// The terms in which the claims say what a recurring pattern is. The numbers are README.md's and
// NOTES.md's, and are written out here so that a slip in the search can't change them too.
import ./entries { Entry, days_apart, is_same_account }
import ./findings { Findings, is_selection }

pub spec fn plain_words(entry: Entry) -> [Text] {
  entry.wording.stems.filter(stem => not stem.bytes.any(byte => byte.is_digit()))
}

// A covered order has been set aside already, so it's no repeat of any other.
pub spec fn is_same_thing(one: Entry, other: Entry) -> Bool {
  is_same_account(one, other)
    and plain_words(one) == plain_words(other)
    and not one.is_covered()
    and not other.is_covered()
}

pub spec fn leeway(pace: Int) -> Int { max(2, pace / 5) }

// `next` is on time or misses at most two beats, and its amount is within a fifth of the other's.
pub spec fn may_follow(previous: Entry, next: Entry, pace: Int) -> Bool {
  max(1, pace - leeway(pace)) <= days_apart(previous, next) <= 3 * pace + leeway(pace)
    and 5 * (next.order.amount.units - previous.order.amount.units).abs()
      <= previous.order.amount.units
}

pub spec fn is_steady(members: [Size], pace: Int, all: [Entry]) -> Bool {
  is_selection(members, all.size)
    and every i in 1..members.size { may_follow(all[members[i - 1]], all[members[i]], pace) }
}

// How many of the intervals are too long to be on time.
pub spec fn pauses(members: [Size], pace: Int, all: [Entry]) -> Int {
  if members.size < 2 { return 0 }
  is_late = all.get(members[members.size - 2]) is some(previous)
    and all.get(members[members.size - 1]) is some(next)
    and days_apart(previous, next) > pace + leeway(pace)
  pauses(members[..members.size - 1], pace, all) + Int(is_late)
}

// How many stretches the orders come in. A new one starts after a pause of one and a half paces or
// more, since that's a missed order and not just a late one.
pub spec fn stretches(members: [Size], pace: Int, all: [Entry]) -> Int {
  if members.size < 2 { return 1 }
  starts_one = all.get(members[members.size - 2]) is some(previous)
    and all.get(members[members.size - 1]) is some(next)
    and days_apart(previous, next) > pace + leeway(pace)
    and 2 * days_apart(previous, next) >= 3 * pace
  stretches(members[..members.size - 1], pace, all) + Int(starts_one)
}

// How many orders after `first`, up to `last`, are for the same thing as it.
pub spec fn repeats(first: Int, last: Int, all: [Entry]) -> Int {
  if not (0 <= first < last < all.size) { return 0 }
  repeats(first, last - 1, all) + Int(is_same_thing(all[first], all[last]))
}

// The pauses, and the extra orders between the first and the last.
pub spec fn irregularities_in(members: [Size], pace: Int, all: [Entry]) -> Int {
  if members.size == 0 { return 0 }
  pauses(members, pace, all)
    + repeats(members[0], members[members.size - 1], all)
    - (members.size - 1)
}

pub spec fn is_pattern(members: [Size], pace: Int, all: [Entry]) -> Bool {
  members.size >= 4
    and is_steady(members, pace, all)
    and days_apart(all[members[0]], all[members[members.size - 1]]) >= 8 * 7
    and (every member in members { is_same_thing(all[members[0]], all[member]) })
    and 3 * irregularities_in(members, pace, all) <= members.size
    and 3 * stretches(members, pace, all) <= members.size
}

pub spec fn only_patterns_are_set_aside(findings: Findings) -> Bool {
  every group in findings.groups {
    if group.verdict is :recurring(pace) { is_pattern(group.members, pace.days, findings.entries) }
  }
}
