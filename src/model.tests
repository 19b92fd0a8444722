// Compares the audit with a slow, plain reading of README.md, in small, crowded offices. It takes
// the recurring patterns as the audit found them, since drawn_patterns.tests judges those.
import random { Rng }
import ./audit
import ./authority { Powers }
import ./entries { Closeness }
import ./limits { Limits }
import ./records { Money }
import ./samples
import ./suppliers { Suppliers }

pub type Person = ann | bea | cy | di
pub type Vendor = acme | apex | bolt  // Only the first two are related.
pub type Day = Int where 0 <= it <= 199

pub table Cents | value: Int {
  one           | 1
  small         | 200_000
  medium        | 499_999
  large         | 500_000
  huge          | 2_000_000
}

// The first two and the last two are alike, but not the first and the last.
pub table Goods | text: Str      | rank: Int {
  chairs        | "chairs"       | 0
  both          | "chairs desks" | 1
  desks         | "desks"        | 2
}

pub data Purchase {
  day: Day,
  cents: Cents,
  approver: Person,
  goods: Goods,
  vendor: Vendor,
  is_refit: Bool,
}

pub data Grade { holder: Person, cents: Cents, from: Day, days: Day? }
pub data Loan { giver: Person, receiver: Person, cap: Cents?, from: Day, days: Day }
pub data Office { purchases: List<Purchase>, grades: List<Grade>, loans: List<Loan>, window: Day }

pub fn own_limit(office: Office, person: Person, day: Int) -> Int {
  for start in reverse 0..day + 1 {
    for grade in office.grades {
      has_ended = grade.days is some(days) and grade.from + days < day
      if grade.holder == person and grade.from == start and not has_ended {
        return grade.cents.value
      }
    }
  }

  0
}

// Tries every chain of delegations that visits nobody twice.
fn held(office: Office, person: Person, day: Int, visited: [Person]) -> Int {
  var best = own_limit(office, person, day)
  for loan in office.loans {
    if loan.receiver != person or visited.has(loan.giver) { continue }
    if not (loan.from <= day <= loan.from + loan.days) { continue }
    given = held(office, loan.giver, day, visited + [loan.giver])
    best = max(best, if loan.cap is some(cap) { min(cap.value, given) } else { given })
  }

  best
}

fn is_alike(first: Purchase, later: Purchase, window: Int) -> Bool {
  later.day - first.day <= window
    and first.is_refit == later.is_refit
    and (first.vendor == :bolt) == (later.vendor == :bolt)
    and (first.goods.rank - later.goods.rank).abs() <= 1
}

pub fn Office.total(self, group: [Int]) -> Int { group.sum(index => @purchases[index].cents.value) }

pub fn Office.authority(self, index: Int) -> Int {
  purchase = @purchases[index]
  held(self, purchase.approver, purchase.day, [purchase.approver])
}

fn Office.signer(self, group: [Int]) -> Int? {
  group.first_where(index => @authority(index) >= @total(group))
}

// A group's purchases, by their positions, and its total in cents. It's flagged if it has no
// signer, and otherwise cleared.
pub data Cluster { members: List<Int>, total: Int, signer: Int? }

pub fn expected_groups(office: Office, recurring: [Int]) -> List<Cluster> {
  all = office.purchases
  by_date = List
    .filled_by(all.size, index => Int(index))
    .filter(index => not recurring.has(index))
    .sorted_by(index => all[index].day)
  var reported = List<Cluster>(), approved = List<Cluster>()
  for at, first in by_date {
    members = by_date[at..].filter(index => {
      is_alike(all[first], all[index], office.window)
        and not reported.any(split => split.members.has(index))
    })

    if members.size < 2 or members[0] != first { continue }
    larger = approved.last_where(earlier => members.all(index => earlier.members.has(index)))
    signer = office.signer(members) else larger?.signer
    group = Cluster { members, total: office.total(members), signer }
    if signer is none { reported.push(group) } else { approved.push(group) }
  }

  for group in approved {
    members = group.members.filter(index => not reported.any(other => other.members.has(index)))
    if members.size < 2 or members[0] != group.members[0] { continue }
    total = office.total(members)
    if members.any(index => own_limit(office, all[index].approver, all[index].day) < total) {
      reported.push(Cluster { members, total, signer: office.signer(members) else group.signer })
    }
  }

  reported
}

// `members` are by date and id, and don't include the partner.
pub data Leftover { members: List<Int>, partner: Int, needed_higher_approval: Bool }

// In the order of the report.
pub fn expected_leftovers(office: Office, recurring: [Int]) -> List<Leftover> {
  all = office.purchases
  groups = expected_groups(office, recurring)
  flagged = groups.filter(group => group.signer is none).flat_map(group => group.members)
  left = List
    .filled_by(all.size, index => Int(index))
    .filter(index => not recurring.has(index) and not groups.any(group => group.members.has(index)))
    .sorted_by(index => all[index].day)
  partners = flagged + recurring

  var leftovers = List<Leftover>()
  for partner in partners {
    members = left.filter(index => partner_of(all[index], partners, office) == partner)
    if members.is_empty() { continue }
    together = members + [partner]
    total = office.total(together)
    if together.any(index => own_limit(office, all[index].approver, all[index].day) < total) {
      needed_higher_approval = office.signer(together) is none
      leftovers.push(Leftover { members, partner, needed_higher_approval })
    }
  }

  leftovers.sorted_by(
    group => (-office.total(group.members), all[group.members[0]].day, group.members[0])
  )
}

fn partner_of(purchase: Purchase, partners: [Int], office: Office) -> Int? {
  all = office.purchases
  partners
    .filter(index => is_alike(all[index], purchase, office.window))
    .filter(index => is_alike(purchase, all[index], office.window))
    .sorted_by(index => (all[index].day, index))
    .sorted_by(index => (all[index].day - purchase.day).abs())
    .sorted_by(index => -all[index].cents.value)
    .first()
}

fn Cents.money(self) -> Money { Money.units(@value) }

// The program refuses two limits for one person that start on the same day.
pub fn Office.drop_rival_grades(edit self) {
  @grades.sort_by(grade => (Int(grade.holder), grade.from))
  @grades.dedup_by(grade => (Int(grade.holder), grade.from))
}

// Returns how many recurring patterns the office has.
fn check(take office: Office) -> Int {
  office.drop_rival_grades()
  orders = List.filled_by(office.purchases.size, index => {
    p = office.purchases[index]
    project = if p.is_refit { "Refit" } else { "Zoo" }
    samples.order(
      index.zero_pad(6),
      p.day,
      p.cents.money(),
      p.approver.name,
      p.goods.text,
      p.vendor.name,
      project,
    )
  })

  powers = Powers {
    limits: Limits(office.grades.map(grade => {
      samples.limit(
        grade.holder.name,
        grade.cents.money(),
        grade.from,
        grade.days.map(days => grade.from + days),
      )
    })),
    delegations: office.loans.map(loan => {
      samples.delegation(
        loan.giver.name,
        loan.receiver.name,
        loan.cap.map(cap => cap.money()),
        loan.from,
        loan.from + loan.days,
      )
    }),
  }

  related = Suppliers([samples.relation("acme", "apex")])
  findings = audit.run(orders, [], powers, related, Closeness {
    window_days: office.window,
    min_similarity: 50,
  })

  positions = findings.entries.map(entry => entry.order.id.to_int() else panic("ids are numbers"))
  for at, entry in findings.entries {
    expect entry.authority.amount.units == office.authority(positions[at])
  }

  patterns = findings.groups.filter(group => group.verdict is :recurring(_))
  recurring = patterns.flat_map(group => group.members.map(at => positions[at]))
  groups = findings.groups
    .filter(group => group.verdict is :flagged | :cleared(_))
    .map(group => Cluster {
      members: group.members.map(at => positions[at]),
      total: group.total.units,
      signer: if group.verdict is :cleared(signer) { positions[signer] } else { none },
    })

  expect groups.sorted_by(group => group.members[0])
    == expected_groups(office, recurring).sorted_by(group => group.members[0])

  leftovers = findings.groups.filter_map(group => {
    :leftover(partner, needed_higher_approval) = group.verdict else return none
    members = group.members.map(at => positions[at])
    Leftover { members, partner: positions[partner], needed_higher_approval }
  })

  expect leftovers.sorted_by(group => group.partner)
    == expected_leftovers(office, recurring).sorted_by(group => group.partner)
  for group in findings.groups {
    if group.verdict is :cleared(signer) {
      expect findings.entries[signer].authority.amount >= group.total
    }
  }

  reported = findings.groups.flat_map(group => group.members)
  expect Set.of(reported).size == reported.size
  patterns.size
}

// The same office, with everything in ten days.
fn crowded(take office: Office) -> Office {
  for edit purchase in office.purchases { purchase.day %= 10 }
  for edit grade in office.grades {
    grade = Grade { ..grade, from: grade.from % 10, days: grade.days.map(days => days % 10) }
  }

  for edit loan in office.loans {
    loan = Loan { ..loan, from: loan.from % 10, days: loan.days % 10 }
  }

  office.window %= 10
  office
}

test "the audit agrees with the model" (office: Office) {
  _ = check(office)
  _ = check(crowded(office))
}

fn draw_purchase(edit rng: Rng, day: Day) -> Purchase {
  Purchase {
    day,
    cents: Cents.all[rng.below(5)],
    approver: Person.all[rng.below(4)],
    goods: Goods.all[rng.below(3)],
    vendor: Vendor.all[rng.below(3)],
    is_refit: rng.below(4) > 0,
  }
}

// Generated lists are mostly short, so these offices are drawn to be busy for all of `span` days.
pub fn draw_busy(edit rng: Rng, span: Int = 10) -> Office {
  purchases = List.filled_by(25, _ => {
    day = rng.below(span)
    draw_purchase(edit rng, day)
  })

  grades = List.filled_by(8, _ => Grade {
    holder: Person.all[rng.below(4)],
    cents: Cents.all[rng.below(5)],
    from: rng.below(span / 2),
    days: if rng.below(2) == 0 { rng.below(span) } else { none },
  })

  loans = List.filled_by(6, _ => Loan {
    giver: Person.all[rng.below(4)],
    receiver: Person.all[rng.below(4)],
    cap: Cents.all.get(rng.below(8)),
    from: rng.below(span),
    days: rng.below(span),
  })

  Office { purchases, grades, loans, window: rng.below(min(span, 20)) }
}

// Four months, with repeat orders among the others. Anyone may approve each repeat.
pub fn draw_long(edit rng: Rng) -> Office {
  var office = draw_busy(edit rng, span: 120)
  for _ in 0..1 + rng.below(3) {
    standing = draw_purchase(edit rng, 0)
    pace = 5 + rng.below(25)
    var day = rng.below(30)
    while day < 120 {
      office.purchases.push(Purchase { ..standing, day, approver: Person.all[rng.below(4)] })
      day += pace + rng.below(3)
    }
  }

  rng.shuffle(edit office.purchases)
  office
}

test "the audit agrees with the model in busy offices" {
  var rng = random.new(2027)
  for _ in 0..1000 { _ = check(draw_busy(edit rng)) }
}

test "the audit agrees with the model around recurring patterns" {
  var rng = random.new(2027), patterns = 0
  for _ in 0..400 { patterns += check(draw_long(edit rng)) }
  expect patterns >= 400
}
