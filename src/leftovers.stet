// Finds the orders that are left beside a contract, a pattern or a flagged group, which took part
// of a split.
import time { Date }
import ./entries { Closeness, Entry, days_apart, is_arranged, is_same_account }
import ./findings { Findings, cents, is_selection }
import ./splits {
  could_partner, exceeds_an_own_limit, is_partner, leftovers_are_true, no_remainder_is_hidden,
  ranks_first,
}
import ./wording { shared_percent }

part proofs/leftovers

// This comes last, since it only looks at the orders that no other group took.
pub fn list(edit findings: Findings, closeness: Closeness) {
  proved require is_arranged(findings.entries), findings.has_no_leftovers()
  claim only_adds_leftovers(old findings, findings)
  claim leftovers_are_true(findings, closeness), no_remainder_is_hidden(findings, closeness)

  spec before = findings
  found = by_partner(findings, closeness)
  for partner, members in found {
    invariant only_adds_leftovers(before, findings)
    invariant every group in findings.groups {
      if group.verdict is :leftover(done, _) {
        not _rest.has(done)
          and found.get(done) == group.members
          and exceeds_an_own_limit([done] + group.members, findings.entries)
      }
    }

    invariant every done, listed in found {
      if _rest.has(done) {
        every member in listed { not findings.is_grouped[member] }
      } else if exceeds_an_own_limit([done] + listed, findings.entries) {
        every member in listed { findings.is_grouped[member] }
      }
    }

    prove every done, listed in found {
      every member in members { done == partner or not listed.has(member) }
    }

    together = [partner] + members
    total = findings.total(together)
    if together.any(each => findings.entries[each].own_limit < total) {
      needed_higher_approval = together.all(each => findings.entries[each].authority.amount < total)
      findings.add(members, :leftover(partner, needed_higher_approval))
    }
  }

  proof listing_is_right(before, findings, found, closeness)
}

// The orders that are in no group, by the position of their partner, if they have one.
fn by_partner(findings: Findings, closeness: Closeness) -> Map<Size, List<Size>> {
  proved require is_arranged(findings.entries)
  claim is_sorted_out(result, findings.entries.size, findings, closeness)

  all = findings.entries
  candidates = possible_partners(findings)

  // The candidates in `from..to` are those within the window of the order at `position`.
  var found = Map<Size, List<Size>>(), from = 0, to = 0
  for position, entry in all {
    invariant is_sorted_out(found, position, findings, closeness)
    invariant 0 <= from <= to <= candidates.size
    invariant every i in 0..from { is_behind(candidates[i], position, all, closeness) }
    invariant every i in 0..to { is_reached(candidates[i], position, all, closeness) }

    if findings.is_grouped[position] { continue }
    while to < candidates.size
        and (candidates[to] < position or closeness.reaches(entry, all[candidates[to]])) {
      to += 1
    }

    while from < to
        and candidates[from] < position
        and not closeness.reaches(all[candidates[from]], entry) {
      from += 1
    }

    proof window_is_exact(candidates, from, to, position, all, closeness)
    chosen = partner_among(candidates[from..to], position, all, closeness)
    proof best_candidate_is_partner(
      chosen,
      candidates,
      candidates[from..to],
      position,
      findings,
      closeness,
    )
    if chosen is some(partner) { found.get_or_insert(partner, []).push(position) }
    proof window_moves_on(candidates, from, to, position, all, closeness)
  }

  found
}

// The project, the supplier family, the date, the number of words, and those of them that an
// ungrouped order has too. No ungrouped order is nearer to, or more like, one order than another
// with the same profile.
type Profile = (Text, Text, Date, Int, List<Text>)

// The positions of the flagged, recurring and covered orders that could be chosen, in rising order.
// That's just the first of the largest with each profile. Otherwise every order beside a huge group
// would be compared with all of it.
fn possible_partners(findings: Findings) -> List<Size> {
  claim result.is_sorted(), are_enough(result, findings)

  all = findings.entries
  var wanted = Set<Text>()
  for position, entry in all {
    if not findings.is_grouped[position] { wanted.extend(entry.wording.stems) }
  }

  var best = Map<Profile, Size>()
  positions = findings.flagged_or_set_aside()
  for at, position in positions {
    invariant every key, kept in best {
      positions[..at].has(kept) and has_profile(all[kept], key, wanted)
    }

    invariant every done in positions[..at] {
      any key, kept in best {
        has_profile(all[done], key, wanted) and outweighs(kept, done, all)
      }
    }

    edit rival = best.get_or_insert(profile(all[position], wanted), position)
    if all[position].order.amount > all[rival].order.amount { rival = position }
  }

  candidates = best.values().sorted()
  proof one_of_each_profile_is_enough(candidates, best, wanted, findings)
  candidates
}

fn profile(entry: Entry, wanted: Set<Text>) -> Profile {
  claim has_profile(entry, result, wanted)

  stems = entry.wording.stems
  shared = stems.filter(stem => wanted.has(stem))
  (entry.order.project.key, entry.family, entry.order.date, stems.size, shared)
}

// The largest like order, then the nearest, and then the first by date and id.
fn partner_among(nearby: [Size], position: Size, all: [Entry], closeness: Closeness) -> Size? {
  proved require position < all.size, every other in nearby { other < all.size }
  claim is_best_of(result, nearby, position, all, closeness)

  entry = all[position]
  var best: Size? = none, best_rank = (0, 0, 0)
  for at, other in nearby {
    // `best` is the partner among the orders that have been looked at so far.
    invariant is_best_of(best, nearby[..at], position, all, closeness)
    invariant if best is some(leader) {
      best_rank.0 == -all[leader].order.amount.units
        and best_rank.1 == days_apart(all[leader], entry).abs()
        and best_rank.2 == leader
    }

    if all[other].wording.similarity(entry.wording) < closeness.min_similarity { continue }
    rank = (-all[other].order.amount.units, all[other].days_until(entry).abs(), Int(other))
    if best is none or rank < best_rank {
      best = other
      best_rank = rank
    }
  }

  best
}
