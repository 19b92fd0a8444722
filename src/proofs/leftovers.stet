// Why the search for partners misses none, though it skips most orders.
part of leftovers

pub spec fn only_adds_leftovers(before: Findings, after: Findings) -> Bool {
  after.entries == before.entries
    and before.groups.is_prefix_of(after.groups)
    and every at in before.groups.size..after.groups.size {
      after.groups[at].verdict is :leftover(_, _)
        and every member in after.groups[at].members { not before.is_grouped[member] }
    }
}

proof fn main_groups_stay(before: Findings, after: Findings) {
  require before.has_no_leftovers(), only_adds_leftovers(before, after)
  claim every position in 0..before.entries.size {
    after.is_flagged_or_set_aside(position) == before.is_flagged_or_set_aside(position)
      and after.is_in_main_group(position) == before.is_grouped[position]
  }
}

// Each ungrouped order before `end` that could have a partner is listed under the right one.
spec fn is_sorted_out(
  found: Map<Size, List<Size>>,
  end: Int,
  findings: Findings,
  closeness: Closeness,
) -> Bool {
  end <= findings.entries.size
    and (every partner, members in found {
      members.size > 0 and is_selection(members, end) and every member in members {
        not findings.is_grouped[member] and is_partner(partner, member, findings, closeness)
      }
    })
    and every position in 0..end {
      findings.is_grouped[position]
        or (every other in 0..findings.entries.size {
          not could_partner(other, position, findings, closeness)
        })
        or any _, members in found { members.has(position) }
    }
}

proof fn listing_is_right(
  before: Findings,
  after: Findings,
  found: Map<Size, List<Size>>,
  closeness: Closeness,
) {
  require before.has_no_leftovers(), only_adds_leftovers(before, after)
  require is_sorted_out(found, before.entries.size, before, closeness)
  require every group in after.groups {
    if group.verdict is :leftover(partner, _) {
      found.get(partner) == group.members
        and exceeds_an_own_limit([partner] + group.members, after.entries)
    }
  }

  require every partner, members in found {
    if exceeds_an_own_limit([partner] + members, after.entries) {
      every member in members { after.is_grouped[member] }
    }
  }

  claim leftovers_are_true(after, closeness), no_remainder_is_hidden(after, closeness)

  spec all = before.entries
  main_groups_stay(before, after)

  prove every position in 0..all.size {
    every other in 0..all.size {
      is_partner(other, position, after, closeness)
        == is_partner(other, position, before, closeness)
    }
  }

  prove every position in 0..all.size {
    every other in 0..all.size {
      if not before.is_grouped[position] and is_partner(other, position, before, closeness) {
        found.get(other) is some(members) and members.has(position)
      }
    }
  }

  prove every position, entry in all {
    every at, other in all {
      if could_partner(at, position, before, closeness)
          and entry.own_limit.units < entry.order.amount.units + other.order.amount.units {
        after.is_grouped[position]
      }
    }
  } by {
    if not before.is_grouped[position] and could_partner(at, position, before, closeness) {
      prove every partner, members in found {
        if members.has(position) {
          entry.order.amount.units + other.order.amount.units <= cents([partner] + members, all)
        }
      }
    }
  }
}

// The order at `other` comes before `position`, and is out of the window from there on.
spec fn is_behind(other: Int, position: Int, all: [Entry], closeness: Closeness) -> Bool {
  0 <= other < position
    and (position >= all.size or not closeness.is_near(all[other], all[position]))
}

// The order at `other` isn't beyond the window of the one at `position`.
spec fn is_reached(other: Int, position: Int, all: [Entry], closeness: Closeness) -> Bool {
  0 <= other < all.size
    and (other < position or (position >= 0 and closeness.is_near(all[position], all[other])))
}

spec fn is_in_window(other: Entry, entry: Entry, closeness: Closeness) -> Bool {
  closeness.is_near(other, entry) or closeness.is_near(entry, other)
}

proof fn window_is_exact(
  candidates: [Size],
  from: Int,
  to: Int,
  position: Size,
  all: [Entry],
  closeness: Closeness,
) {
  require is_arranged(all), candidates.is_sorted(), every other in candidates { other < all.size }
  require position < all.size, 0 <= from <= to <= candidates.size
  require every i in 0..from { is_behind(candidates[i], position, all, closeness) }
  require every i in 0..to { is_reached(candidates[i], position, all, closeness) }
  require to == candidates.size or not is_reached(candidates[to], position, all, closeness)
  require from == to or not is_behind(candidates[from], position, all, closeness)
  claim every i in 0..candidates.size {
    (from <= i < to) == is_in_window(all[candidates[i]], all[position], closeness)
  }
}

proof fn window_moves_on(
  candidates: [Size],
  from: Int,
  to: Int,
  position: Size,
  all: [Entry],
  closeness: Closeness,
) {
  require is_arranged(all), position < all.size, 0 <= from <= to <= candidates.size
  require every i in 0..from { is_behind(candidates[i], position, all, closeness) }
  require every i in 0..to { is_reached(candidates[i], position, all, closeness) }
  claim every i in 0..from { is_behind(candidates[i], position + 1, all, closeness) }
  claim every i in 0..to { is_reached(candidates[i], position + 1, all, closeness) }
}

spec fn is_like(other: Int, position: Int, all: [Entry], closeness: Closeness) -> Bool {
  0 <= other < all.size
    and 0 <= position < all.size
    and shared_percent(all[other].wording, all[position].wording) >= closeness.min_similarity
}

spec fn is_best_of(
  chosen: Size?,
  nearby: [Size],
  position: Int,
  all: [Entry],
  closeness: Closeness,
) -> Bool {
  (if chosen is some(partner) {
    nearby.has(partner) and is_like(partner, position, all, closeness)
  })
    and every other in nearby {
      if is_like(other, position, all, closeness) {
        chosen is some(partner) and ranks_first(partner, other, position, all)
      }
    }
}

proof fn best_candidate_is_partner(
  chosen: Size?,
  candidates: [Size],
  nearby: [Size],
  position: Size,
  findings: Findings,
  closeness: Closeness,
) {
  spec all = findings.entries

  require position < all.size, not findings.is_grouped[position], are_enough(candidates, findings)
  require every other in nearby {
    candidates.has(other) and is_in_window(all[other], all[position], closeness)
  }

  require every other in candidates {
    if is_in_window(all[other], all[position], closeness) { nearby.has(other) }
  }

  require is_best_of(chosen, nearby, position, all, closeness)

  claim if chosen is some(partner) {
    is_partner(partner, position, findings, closeness)
  } else {
    every other in 0..all.size { not could_partner(other, position, findings, closeness) }
  }
}

spec fn has_profile(entry: Entry, key: Profile, wanted: Set<Text>) -> Bool {
  entry.order.project.key == key.0
    and entry.family == key.1
    and entry.order.date == key.2
    and entry.wording.stems.size == key.3
    and entry.wording.stems.filter(stem => wanted.has(stem)) == key.4
}

spec fn outweighs(one: Int, other: Int, all: [Entry]) -> Bool {
  0 <= one < all.size
    and 0 <= other < all.size
    and (all[one].order.amount > all[other].order.amount
      or (all[one].order.amount == all[other].order.amount and one <= other))
}

// Whichever ungrouped order `other` could be the partner of, `one` would be chosen first.
spec fn stands_in(one: Int, other: Int, findings: Findings) -> Bool {
  all = findings.entries
  outweighs(one, other, all)
    and is_same_account(all[one], all[other])
    and all[one].order.date == all[other].order.date
    and every position, entry in all {
      findings.is_grouped[position]
        or shared_percent(all[one].wording, entry.wording)
          == shared_percent(all[other].wording, entry.wording)
    }
}

spec fn are_enough(candidates: [Size], findings: Findings) -> Bool {
  (every one in candidates {
    one < findings.entries.size and findings.is_flagged_or_set_aside(one)
  })
    and every other in 0..findings.entries.size {
      if findings.is_flagged_or_set_aside(other) {
        any one in candidates { stands_in(one, other, findings) }
      }
    }
}

proof fn one_of_each_profile_is_enough(
  candidates: [Size],
  best: Map<Profile, Size>,
  wanted: Set<Text>,
  findings: Findings,
) {
  spec all = findings.entries

  require is_permutation(candidates, best.values())
  require every position, entry in all {
    findings.is_grouped[position] or every stem in entry.wording.stems { wanted.has(stem) }
  }

  require every key, kept in best {
    kept < all.size
      and findings.is_flagged_or_set_aside(kept)
      and has_profile(all[kept], key, wanted)
  }

  require every other in 0..all.size {
    if findings.is_flagged_or_set_aside(other) {
      any key, kept in best {
        has_profile(all[other], key, wanted) and outweighs(kept, other, all)
      }
    }
  }

  claim are_enough(candidates, findings)

  prove every key, kept in best {
    every other in 0..all.size {
      if has_profile(all[other], key, wanted) and outweighs(kept, other, all) {
        stands_in(kept, other, findings)
      }
    }
  } by {
    if has_profile(all[other], key, wanted) and outweighs(kept, other, all) {
      prove every position, entry in all {
        findings.is_grouped[position]
          or shared_percent(all[kept].wording, entry.wording)
            == shared_percent(all[other].wording, entry.wording)
      } by {
        if not findings.is_grouped[position] {
          unwanted_words_never_match(all[kept].wording.stems, entry.wording.stems, wanted)
          unwanted_words_never_match(all[other].wording.stems, entry.wording.stems, wanted)
        }
      }
    }
  }
}

proof fn unwanted_words_never_match(stems: [Text], others: [Text], wanted: Set<Text>) {
  require every stem in others { wanted.has(stem) }
  claim stems.count(word => others.has(word))
    == stems.filter(stem => wanted.has(stem)).count(word => others.has(word))

  if stems.size > 0 {
    unwanted_words_never_match(stems[..stems.size - 1], others, wanted)
  }
}
