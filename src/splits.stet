// The terms in which the audit's claims say what a split is, and what may excuse one.
import ./entries { Closeness, Entry }
import ./findings { is_selection }

// The order at `position` is the one at `first`, or a later one that's close to it and like it.
pub spec fn belongs(position: Int, first: Int, all: [Entry], closeness: Closeness) -> Bool {
  0 <= first <= position < all.size
    and (position == first or closeness.is_near_and_alike(all[first], all[position]))
}

// Two or more orders that all belong with the first of them.
pub spec fn is_cluster(members: [Size], all: [Entry], closeness: Closeness) -> Bool {
  members.size >= 2
    and is_selection(members, all.size)
    and every member in members { belongs(member, members[0], all, closeness) }
}
