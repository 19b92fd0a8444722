// Puts the sections in order and gives them their titles, so that one can name another.
part of report

// Of each kind, the largest totals come first. Leftover groups with equal totals go by their first
// order, and the others stay as they were found.
fn in_report_order(findings: Findings) -> List<Group> {
  claim is_permutation(result, findings.groups)

  var groups = findings.groups.filter(group => group.verdict is not :leftover(_, _))
  var leftovers = findings.groups.filter(group => group.verdict is :leftover(_, _))
  groups.sort_by(group => -group.total)
  leftovers.sort_by(group => {
    first = findings.entries[group.members[0]].order
    (-group.total, first.date, first.id[..])
  })

  groups.append(leftovers)
  groups
}

// Each kind is numbered from 1.
fn group_titles(groups: [Group]) -> List<Text> {
  var counts = Map<Text, Int>()
  groups.map(group => {
    kind = kind_name(group.verdict)
    counts.increment(kind)
    "{kind} {counts[kind]}"
  })
}

fn kind_name(verdict: Verdict) -> Str {
  match verdict {
    :flagged => "FLAGGED"
    :leftover(_, _) => "LEFTOVER"
    :cleared(_) => "CLEARED"
    :recurring(_) => "RECURRING"
  }
}

// The section of the contract at the position `contract`. `citing` are the positions of the orders
// that cite it, whether or not it covers them.
type Listing { title: Text, contract: Size, citing: List<Size> }

// Those with something wrong come first. They're by id already, and the sort is stable.
fn contract_listings(findings: Findings) -> List<Listing> {
  claim result.size == findings.contracts.size

  all = findings.contracts
  citing = citing_orders(findings)
  is_clean = List.filled_by(all.size, at => {
    all[at].is_honored() and citing[at].all(position => findings.entries[position].is_covered())
  })

  in_order = List.filled_by(all.size, at => at).sorted_by(at => is_clean[at])
  List.filled_by(all.size, number => {
    contract = in_order[number]
    Listing { title: "CONTRACT {number + 1}", contract, citing: citing[contract] }
  })
}

// For each contract, the positions of the orders that cite it, by date and then by id.
fn citing_orders(findings: Findings) -> List<List<Size>> {
  claim result.size == findings.contracts.size
  claim every at, positions in result {
    every position, entry in findings.entries {
      positions.has(position) == (entry.order.contract == at)
    }
  }

  all = findings.entries
  var citing = List.filled(findings.contracts.size, List<Size>())
  for position, entry in all {
    invariant every at, positions in citing {
      every each, other in all {
        positions.has(each) == (each < position and other.order.contract == at)
      }
    }

    if entry.order.contract is some(cited) { citing[cited].push(position) }
  }

  citing.map(positions => {
    positions.sorted_by(position => (all[position].order.date, all[position].order.id[..]))
  })
}

// For each order that's in a group or covered, the title of its section.
fn home_titles(all: [Entry], groups: [Group], titles: [Text], listings: [Listing]) -> List<Str> {
  var homes: List<Str> = List.filled(all.size, "")
  for at, group in groups {
    for member in group.members { homes[member] = titles[at] }
  }

  for listing in listings {
    for position in listing.citing {
      if all[position].is_covered() { homes[position] = listing.title }
    }
  }

  homes
}
