// The groups that will be reported. Every group is added here, so the rules about them are too.
import ./entries { Entry }
import ./records { Money }

pub type Verdict =
  | flagged
  | cleared(signer: Size)  // The approver of the entry at `signer` had authority for the total.
  | recurring(gap_days: Int)

// `members` are positions in the entries, in rising order.
pub data Group { members: List<Size>, total: Money, verdict: Verdict }

pub type Findings {
  pub readonly entries: List<Entry>,
  pub readonly groups: List<Group>,
  pub readonly is_grouped: List<Bool>,
}

pub fn Findings.new(take entries: List<Entry>) -> Findings {
  is_grouped = List.filled(entries.size, false)
  Findings { entries, groups: [], is_grouped }
}

// This can't overflow, since the input is refused unless the total of all orders fits.
pub fn Findings.total(self, members: [Size]) -> Money {
  members.sum(member => @entries[member].order.amount)
}

pub fn Findings.flagged(self) -> List<Group> { @groups.filter(group => group.verdict is :flagged) }

pub fn Findings.add(edit self, take members: List<Size>, verdict: Verdict) {
  total = @total(members)
  for member in members { @is_grouped[member] = true }
  @groups.push(Group { members, total, verdict })
}
