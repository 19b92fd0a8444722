// The groups that will be reported. Every group is added here, so the rules about them are too.
import ./contracts { Standing }
import ./entries { Entry }
import ./pace { Pace }
import ./records { Money }

pub type Verdict =
  | flagged
  | cleared(signer: Size)  // The approver of the entry at `signer` had authority for the total.
  | recurring(Pace)
  // The orders are beside the flagged, recurring or covered one at `partner`, which stays where it
  // is.
  | leftover(partner: Size, needed_higher_approval: Bool)

// `members` are positions in the entries, in rising order.
pub data Group { members: List<Size>, total: Money, verdict: Verdict }

// A covered order is in none of `groups`. It counts as grouped, with its contract, from the start.
pub type Findings {
  pub readonly entries: List<Entry>,
  pub readonly contracts: List<Standing>,
  pub readonly groups: List<Group>,
  pub readonly is_grouped: List<Bool>,
}
  claim @is_grouped.size == @entries.size
  claim every group in @groups { is_sound(group, @entries) }
  // No order is in two groups, and a covered one is in none.
  claim every position in 0..@entries.size {
    @groups.count(group => group.members.has(position))
      == if @is_grouped[position] and not @entries[position].is_covered() { 1 } else { 0 }
  }
  claim every position in 0..@entries.size {
    @is_grouped[position]
      == (@entries[position].is_covered() or any group in @groups { group.members.has(position) })
  }

// The positions exist, and none comes twice.
pub spec fn is_selection(members: [Size], count: Int) -> Bool {
  (every member in members { member < count })
    and every i in 1..members.size { members[i - 1] < members[i] }
}

pub spec fn cents(members: [Size], all: [Entry]) -> Int {
  members.sum(member => all.get(member)?.order.amount.units else 0)
}

pub spec fn nobody_could_approve(members: [Size], all: [Entry]) -> Bool {
  every member in members {
    member < all.size and all[member].authority.amount.units < cents(members, all)
  }
}

// What the verdict says about authority is true.
pub spec fn is_fair(verdict: Verdict, members: [Size], all: [Entry]) -> Bool {
  match verdict {
    :flagged => nobody_could_approve(members, all)
    :leftover(partner, needed_higher_approval) => partner < all.size
      and members.size > 0
      and needed_higher_approval == nobody_could_approve([partner] + members, all)
    :cleared(_) | :recurring(_) => true
  }
}

pub spec fn is_sound(group: Group, all: [Entry]) -> Bool {
  is_selection(group.members, all.size)
    and group.total.units == cents(group.members, all)
    and is_fair(group.verdict, group.members, all)
}

// The order is flagged, recurring or covered.
pub spec fn Findings.is_flagged_or_set_aside(self, position: Int) -> Bool {
  (0 <= position < @entries.size and @entries[position].is_covered()) or any group in @groups {
    group.verdict is :flagged | :recurring(_) and group.members.has(position)
  }
}

// The order is flagged, cleared, recurring or covered.
pub spec fn Findings.is_in_main_group(self, position: Int) -> Bool {
  0 <= position < @entries.size and @is_grouped[position] and not any group in @groups {
    group.verdict is :leftover(_, _) and group.members.has(position)
  }
}

pub spec fn Findings.has_no_leftovers(self) -> Bool {
  every group in @groups { group.verdict is not :leftover(_, _) }
}

pub fn Findings.new(take entries: List<Entry>, take contracts: List<Standing>) -> Findings {
  claim result.entries == old entries, result.contracts == old contracts

  is_grouped = entries.map(entry => entry.is_covered())
  Findings { entries, contracts, groups: [], is_grouped }
}

// This can't overflow, since the input is refused unless the total of all orders fits.
pub fn Findings.total(self, members: [Size]) -> Money {
  claim result.units == cents(members, @entries)

  members.sum(member => @entries[member].order.amount)
}

// The positions of those orders, in rising order.
pub fn Findings.flagged_or_set_aside(self) -> List<Size> {
  claim result.is_sorted()
  claim every position in result {
    position < @entries.size and @is_flagged_or_set_aside(position)
  }

  claim every position in 0..@entries.size {
    if @is_flagged_or_set_aside(position) { result.has(position) }
  }

  var positions = @groups
    .filter(group => group.verdict is :flagged | :recurring(_))
    .flat_map(group => group.members)
  for position, entry in @entries {
    invariant every each in positions { each < @entries.size and @is_flagged_or_set_aside(each) }
    invariant every each in 0..@entries.size {
      if @is_flagged_or_set_aside(each) {
        positions.has(each) or (each >= position and @entries[each].is_covered())
      }
    }

    if entry.is_covered() { positions.push(position) }
  }

  positions.sorted()
}

// `pool` is in rising order, and has every order that isn't in a group. It may have others too.
pub spec fn Findings.has_all_ungrouped(self, pool: [Size]) -> Bool {
  is_selection(pool, @entries.size)
    and every position in 0..@entries.size { @is_grouped[position] or pool.has(position) }
}

pub fn Findings.ungrouped(self) -> List<Size> {
  claim @has_all_ungrouped(result)

  var positions = List<Size>()
  for position, is_taken in @is_grouped {
    if not is_taken { positions.push(position) }
  }

  positions
}

pub fn Findings.needs_attention(self) -> Bool {
  @groups.any(group => group.verdict is :flagged | :leftover(_, true))
    or @contracts.any(standing => not standing.is_honored())
    or @entries.any(entry => entry.cover is :not_covered(_))
}

// It isn't proved that two patterns never share an order, so that's checked here.
pub fn Findings.set_aside(edit self, take members: List<Size>, pace: Pace) {
  require every member in members { member < @is_grouped.size and not @is_grouped[member] }
  require every i in 1..members.size { members[i - 1] < members[i] }
  claim @entries == old @entries

  @add(members, :recurring(pace))
}

pub fn Findings.add(edit self, take members: List<Size>, verdict: Verdict) {
  proved require is_selection(members, @entries.size)
  proved require every member in members { not @is_grouped[member] }
  proved require is_fair(verdict, members, @entries)
  claim @entries == old @entries
  claim @groups.size == old @groups.size + 1 and (old @groups).is_prefix_of(@groups)
  claim @groups[@groups.size - 1].members == old members
  claim @groups[@groups.size - 1].verdict == verdict
  claim every position in 0..@entries.size {
    @is_grouped[position] == ((old @is_grouped)[position] or (old members).has(position))
  }

  total = @total(members)
  for member in members { @is_grouped[member] = true }
  @groups.push(Group { members, total, verdict })
}
