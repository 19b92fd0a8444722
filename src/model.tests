// Compares the audit with a slow, plain reading of README.md, in small, crowded offices. It takes
// the recurring patterns as the audit found them, since drawn_patterns.tests judges those.
import random { Rng }
import ./audit
import ./authority { Powers }
import ./entries { Closeness }
import ./findings { Findings }
import ./limits { Limits }
import ./records { Money, Order }
import ./samples
import ./suppliers { Suppliers }

pub type Person = ann | bea | cy | di
pub type Vendor = acme | apex | bolt  // Only the first two are related.
pub type Day = Int where 0 <= it <= 199

pub table Cents | value: Int {
  one           | 1
  small         | 200_000
  medium        | 499_999
  large         | 500_000
  huge          | 2_000_000
}

// The first two and the last two are alike, but not the first and the last.
pub table Goods | text: Str      | rank: Int {
  chairs        | "chairs"       | 0
  both          | "chairs desks" | 1
  desks         | "desks"        | 2
}

pub data Purchase {
  day: Day,
  cents: Cents,
  approver: Person,
  goods: Goods,
  vendor: Vendor,
  is_refit: Bool,
  cites: u8? = none,  // This counts round and round the office's deals.
}

// A contract. It's for any project if `is_refit` is none.
pub data Deal {
  vendor: Vendor,
  is_refit: Bool?,
  ceiling: Cents?,
  from: Day,
  days: Day?,
  approver: Person,
  signed: Day,
}

pub data Grade { holder: Person, cents: Cents, from: Day, days: Day? }
pub data Loan { giver: Person, receiver: Person, cap: Cents?, from: Day, days: Day }

pub data Office {
  purchases: List<Purchase>,
  grades: List<Grade>,
  loans: List<Loan>,
  window: Day,
  deals: List<Deal> = [],
}

pub fn own_limit(office: Office, person: Person, day: Int) -> Int {
  for start in reverse 0..day + 1 {
    for grade in office.grades {
      has_ended = grade.days is some(days) and grade.from + days < day
      if grade.holder == person and grade.from == start and not has_ended {
        return grade.cents.value
      }
    }
  }

  0
}

// Tries every chain of delegations that visits nobody twice.
fn held(office: Office, person: Person, day: Int, visited: [Person]) -> Int {
  var best = own_limit(office, person, day)
  for loan in office.loans {
    if loan.receiver != person or visited.has(loan.giver) { continue }
    if not (loan.from <= day <= loan.from + loan.days) { continue }
    given = held(office, loan.giver, day, visited + [loan.giver])
    best = max(best, if loan.cap is some(cap) { min(cap.value, given) } else { given })
  }

  best
}

fn is_alike(first: Purchase, later: Purchase, window: Int) -> Bool {
  later.day - first.day <= window
    and first.is_refit == later.is_refit
    and (first.vendor == :bolt) == (later.vendor == :bolt)
    and (first.goods.rank - later.goods.rank).abs() <= 1
}

pub fn Office.total(self, group: [Int]) -> Int { group.sum(index => @purchases[index].cents.value) }

pub fn Office.authority(self, index: Int) -> Int {
  purchase = @purchases[index]
  held(self, purchase.approver, purchase.day, [purchase.approver])
}

fn Office.signer(self, group: [Int]) -> Int? {
  group.first_where(index => @authority(index) >= @total(group))
}

// The position of the deal that a purchase cites.
pub fn Office.cited(self, index: Int) -> Int? {
  if @deals.is_empty() { return none }
  Int(try @purchases[index].cites) % @deals.size
}

pub fn Office.deal_authority(self, at: Int) -> Int {
  deal = @deals[at]
  held(self, deal.approver, deal.signed, [deal.approver])
}

// The deal at `at`, and those that are close to it.
pub fn Office.deals_near(self, at: Int) -> List<Int> {
  deal = @deals[at]
  List.filled_by(@deals.size, index => Int(index)).filter(index => {
    other = @deals[index]
    (deal.vendor == :bolt) == (other.vendor == :bolt)
      and (deal.is_refit is none or other.is_refit is none or deal.is_refit == other.is_refit)
      and deal.signed - @window <= other.signed <= deal.signed + @window
  })
}

// Of those, the ones that have a ceiling.
pub fn Office.deals_with(self, at: Int) -> List<Int> {
  @deals_near(at).filter(each => @deals[each].ceiling is not none)
}

pub fn Office.sum_with(self, at: Int) -> Int {
  @deals_near(at).filter_map(each => @deals[each].ceiling?.value).sum()
}

pub fn Office.is_honored(self, at: Int) -> Bool {
  ceiling = @deals[at].ceiling else return @deal_authority(at) > 0 and @deals_near(at) == [at]
  @deal_authority(at) >= ceiling.value
    and @deals_with(at).any(each => @deal_authority(each) >= @sum_with(at))
}

// The purchases that cite a deal, by date and id, and the reason for each that isn't covered.
pub data Use { covered: List<Int>, refused: List<(Int, Text)> }

pub fn Office.use_of(self, at: Int) -> Use {
  deal = @deals[at]
  citing = List
    .filled_by(@purchases.size, index => Int(index))
    .filter(index => @cited(index) == at)
    .sorted_by(index => @purchases[index].day)
  var use = Use { covered: [], refused: [] }
  for index in citing {
    p = @purchases[index]
    total = @total(use.covered + [index])
    reasons = [
      (not @is_honored(at), "contract not honored"),
      (p.vendor != deal.vendor, "another supplier"),
      (deal.is_refit == (not p.is_refit), "another project"),
      (
        p.day < deal.from or (deal.days is some(days) and p.day - deal.from > days),
        "outside its period",
      ),
      (p.day < deal.signed, "before it was signed"),
      (deal.ceiling is some(ceiling) and total > ceiling.value, "over the ceiling"),
      (deal.ceiling is none and total > @deal_authority(at), "over the signer's authority"),
    ]
    if reasons.first_where(reason => reason.0) is some(first) {
      use.refused.push((index, "{first.1}"))
    } else {
      use.covered.push(index)
    }
  }

  use
}

pub fn Office.uses(self) -> List<Use> { List.filled_by(@deals.size, at => @use_of(at)) }

// A group's purchases, by their positions, and its total in cents. It's flagged if it has no
// signer, and otherwise cleared.
pub data Cluster { members: List<Int>, total: Int, signer: Int? }

// `set_aside` are the covered and the recurring purchases.
pub fn expected_groups(office: Office, set_aside: [Int]) -> List<Cluster> {
  all = office.purchases
  by_date = List
    .filled_by(all.size, index => Int(index))
    .filter(index => not set_aside.has(index))
    .sorted_by(index => all[index].day)
  var reported = List<Cluster>(), approved = List<Cluster>()
  for at, first in by_date {
    members = by_date[at..].filter(index => {
      is_alike(all[first], all[index], office.window)
        and not reported.any(split => split.members.has(index))
    })

    if members.size < 2 or members[0] != first { continue }
    larger = approved.last_where(earlier => members.all(index => earlier.members.has(index)))
    signer = office.signer(members) else larger?.signer
    group = Cluster { members, total: office.total(members), signer }
    if signer is none { reported.push(group) } else { approved.push(group) }
  }

  for group in approved {
    members = group.members.filter(index => not reported.any(other => other.members.has(index)))
    if members.size < 2 or members[0] != group.members[0] { continue }
    total = office.total(members)
    if members.any(index => own_limit(office, all[index].approver, all[index].day) < total) {
      reported.push(Cluster { members, total, signer: office.signer(members) else group.signer })
    }
  }

  reported
}

// `members` are by date and id, and don't include the partner.
pub data Leftover { members: List<Int>, partner: Int, needed_higher_approval: Bool }

// In the order of the report.
pub fn expected_leftovers(office: Office, set_aside: [Int]) -> List<Leftover> {
  all = office.purchases
  groups = expected_groups(office, set_aside)
  flagged = groups.filter(group => group.signer is none).flat_map(group => group.members)
  left = List
    .filled_by(all.size, index => Int(index))
    .filter(index => not set_aside.has(index) and not groups.any(group => group.members.has(index)))
    .sorted_by(index => all[index].day)
  partners = flagged + set_aside

  var leftovers = List<Leftover>()
  for partner in partners {
    members = left.filter(index => partner_of(all[index], partners, office) == partner)
    if members.is_empty() { continue }
    together = members + [partner]
    total = office.total(together)
    if together.any(index => own_limit(office, all[index].approver, all[index].day) < total) {
      needed_higher_approval = office.signer(together) is none
      leftovers.push(Leftover { members, partner, needed_higher_approval })
    }
  }

  leftovers.sorted_by(
    group => (-office.total(group.members), all[group.members[0]].day, group.members[0])
  )
}

fn partner_of(purchase: Purchase, partners: [Int], office: Office) -> Int? {
  all = office.purchases
  partners
    .filter(index => is_alike(all[index], purchase, office.window))
    .filter(index => is_alike(purchase, all[index], office.window))
    .sorted_by(index => (all[index].day, index))
    .sorted_by(index => (all[index].day - purchase.day).abs())
    .sorted_by(index => -all[index].cents.value)
    .first()
}

fn Cents.money(self) -> Money { Money.units(@value) }

// The program refuses two limits for one person that start on the same day.
pub fn Office.drop_rival_grades(edit self) {
  @grades.sort_by(grade => (Int(grade.holder), grade.from))
  @grades.dedup_by(grade => (Int(grade.holder), grade.from))
}

// The ids in each group that isn't a leftover.
fn main_groups(findings: Findings) -> List<List<Text>> {
  findings.groups
    .filter(group => group.verdict is not :leftover(_, _))
    .map(group => group.members.map(at => findings.entries[at].order.id))
}

// Returns how many recurring patterns the office has.
fn check(take office: Office) -> Int {
  office.drop_rival_grades()
  orders = List.filled_by(office.purchases.size, index => {
    p = office.purchases[index]
    project = if p.is_refit { "Refit" } else { "Zoo" }
    samples.order(
      index.zero_pad(6),
      p.day,
      p.cents.money(),
      p.approver.name,
      p.goods.text,
      p.vendor.name,
      project,
      office.cited(index).map(at => Size(at)),
    )
  })

  contracts = office.deals.map(deal => {
    project = deal.is_refit.map(is_refit => if is_refit { "Refit" } else { "Zoo" }) else ""
    samples.contract(
      "c",
      deal.signed,
      deal.ceiling.map(ceiling => ceiling.money()),
      deal.approver.name,
      deal.vendor.name,
      project,
      deal.from,
      deal.days.map(days => deal.from + days),
    )
  })

  powers = Powers {
    limits: Limits(office.grades.map(grade => {
      samples.limit(
        grade.holder.name,
        grade.cents.money(),
        grade.from,
        grade.days.map(days => grade.from + days),
      )
    })),
    delegations: office.loans.map(loan => {
      samples.delegation(
        loan.giver.name,
        loan.receiver.name,
        loan.cap.map(cap => cap.money()),
        loan.from,
        loan.from + loan.days,
      )
    }),
  }

  related = Suppliers([samples.relation("acme", "apex")])
  closeness = Closeness { window_days: office.window, min_similarity: 50 }
  findings = audit.run(orders, contracts, powers, related, closeness)

  positions = findings.entries.map(entry => entry.order.id.to_int() else panic("ids are numbers"))
  for at, entry in findings.entries {
    expect entry.authority.amount.units == office.authority(positions[at])
  }

  for at, standing in findings.contracts { expect standing.is_honored() == office.is_honored(at) }

  // Those with a ceiling are honored just as if there were no others.
  alone =
    audit.run([], contracts.filter(each => each.ceiling is not none), powers, related, closeness)
  expect alone.contracts.map(standing => standing.is_honored())
    == findings.contracts
      .filter(standing => standing.contract.ceiling is not none)
      .map(standing => standing.is_honored())

  uses = office.uses()
  covered = uses.flat_map(use => use.covered)
  refused = Map.of_pairs(uses.flat_map(use => use.refused))
  for at, entry in findings.entries {
    expect entry.is_covered() == covered.has(positions[at])
    expect refused.get(positions[at])
      == if entry.cover is :not_covered(reason) { reason.text } else { none }
  }

  // The other orders are flagged, cleared and recurring just as if there were nothing else.
  if not contracts.is_empty() {
    others = findings.entries
      .filter(entry => not entry.is_covered())
      .map(entry => Order { ..entry.order, contract: none })
    expect main_groups(findings) == main_groups(audit.run(others, [], powers, related, closeness))
  }

  patterns = findings.groups.filter(group => group.verdict is :recurring(_))
  set_aside = covered + patterns.flat_map(group => group.members.map(at => positions[at]))
  groups = findings.groups
    .filter(group => group.verdict is :flagged | :cleared(_))
    .map(group => Cluster {
      members: group.members.map(at => positions[at]),
      total: group.total.units,
      signer: if group.verdict is :cleared(signer) { positions[signer] } else { none },
    })

  expect groups.sorted_by(group => group.members[0])
    == expected_groups(office, set_aside).sorted_by(group => group.members[0])

  leftovers = findings.groups.filter_map(group => {
    :leftover(partner, needed_higher_approval) = group.verdict else return none
    members = group.members.map(at => positions[at])
    Leftover { members, partner: positions[partner], needed_higher_approval }
  })

  expect leftovers.sorted_by(group => group.partner)
    == expected_leftovers(office, set_aside).sorted_by(group => group.partner)
  for group in findings.groups {
    if group.verdict is :cleared(signer) {
      expect findings.entries[signer].authority.amount >= group.total
    }
  }

  reported = findings.groups.flat_map(group => group.members)
  expect Set.of(reported).size == reported.size
  patterns.size
}

// The same office, with everything in ten days.
fn crowded(take office: Office) -> Office {
  for edit purchase in office.purchases { purchase.day %= 10 }
  for edit grade in office.grades {
    grade = Grade { ..grade, from: grade.from % 10, days: grade.days.map(days => days % 10) }
  }

  for edit loan in office.loans {
    loan = Loan { ..loan, from: loan.from % 10, days: loan.days % 10 }
  }

  for edit deal in office.deals {
    deal = Deal {
      ..deal,
      from: deal.from % 10,
      days: deal.days.map(days => days % 10),
      signed: deal.signed % 10,
    }
  }

  office.window %= 10
  office
}

test "the audit agrees with the model" (office: Office) {
  for each_office in [Office { ..office, deals: [] }, office] {
    _ = check(each_office)
    _ = check(crowded(each_office))
  }
}

fn draw_purchase(edit rng: Rng, day: Day) -> Purchase {
  Purchase {
    day,
    cents: Cents.all[rng.below(5)],
    approver: Person.all[rng.below(4)],
    goods: Goods.all[rng.below(3)],
    vendor: Vendor.all[rng.below(3)],
    is_refit: rng.below(4) > 0,
  }
}

// Generated lists are mostly short, so these offices are drawn to be busy for all of `span` days.
pub fn draw_busy(edit rng: Rng, span: Int = 10) -> Office {
  purchases = List.filled_by(25, _ => {
    day = rng.below(span)
    draw_purchase(edit rng, day)
  })

  grades = List.filled_by(8, _ => Grade {
    holder: Person.all[rng.below(4)],
    cents: Cents.all[rng.below(5)],
    from: rng.below(span / 2),
    days: if rng.below(2) == 0 { rng.below(span) } else { none },
  })

  loans = List.filled_by(6, _ => Loan {
    giver: Person.all[rng.below(4)],
    receiver: Person.all[rng.below(4)],
    cap: Cents.all.get(rng.below(8)),
    from: rng.below(span),
    days: rng.below(span),
  })

  Office { purchases, grades, loans, window: rng.below(min(span, 20)) }
}

// Four months, with repeat orders among the others. Anyone may approve each repeat.
pub fn draw_long(edit rng: Rng) -> Office {
  var office = draw_busy(edit rng, span: 120)
  for _ in 0..1 + rng.below(3) {
    standing = draw_purchase(edit rng, 0)
    pace = 5 + rng.below(25)
    var day = rng.below(30)
    while day < 120 {
      office.purchases.push(Purchase { ..standing, day, approver: Person.all[rng.below(4)] })
      day += pace + rng.below(3)
    }
  }

  rng.shuffle(edit office.purchases)
  office
}

test "the audit agrees with the model in busy offices" {
  var rng = random.new(2027)
  for _ in 0..1000 { _ = check(draw_busy(edit rng)) }
}

test "the audit agrees with the model around recurring patterns" {
  var rng = random.new(2027), patterns = 0
  for _ in 0..400 { patterns += check(draw_long(edit rng)) }
  expect patterns >= 400
}

// Adds a few deals, which Bea often has authority for. Most purchases cite one, and usually one
// with their own vendor.
fn draw_deals(edit rng: Rng, edit office: Office, span: Int) {
  office.grades.retain(grade => grade.holder != :bea)
  office.grades.push(Grade { holder: :bea, cents: :huge, from: 0, days: none })
  office.deals = List.filled_by(1 + rng.below(4), _ => Deal {
    vendor: Vendor.all[rng.below(3)],
    is_refit: if rng.below(2) == 0 { rng.below(4) > 0 } else { none },
    ceiling: Cents.all[1 + rng.below(4)],
    from: rng.below(span / 3),
    days: span / 2 + rng.below(span / 2),
    approver: if rng.below(4) > 0 { :bea } else { Person.all[rng.below(4)] },
    signed: rng.below(span / 3),
  })

  for edit purchase in office.purchases {
    if rng.below(3) == 0 { continue }
    at = office.deals.find_where(deal => deal.vendor == purchase.vendor and rng.below(4) > 0)
    purchase.cites = u8(at else rng.below(office.deals.size))
  }
}

// A busy office or a long one, with deals.
pub fn draw_with_deals(edit rng: Rng) -> Office {
  is_long = rng.below(2) == 0
  var office = if is_long { draw_long(edit rng) } else { draw_busy(edit rng) }
  draw_deals(edit rng, edit office, span: if is_long { 120 } else { 10 })
  office
}

test "the audit agrees with the model around contracts" {
  var rng = random.new(2027), patterns = 0, covered = 0
  for _ in 0..500 {
    var office = draw_with_deals(edit rng)
    office.drop_rival_grades()
    patterns += check(office)
    covered += office.uses().sum(use => use.covered.size)
  }

  expect patterns >= 200 and covered >= 1000
}

// The same, where about half of the deals have no ceiling, and half have no end.
pub fn draw_with_blanks(edit rng: Rng) -> Office {
  var office = draw_with_deals(edit rng)
  for edit deal in office.deals {
    if rng.below(2) == 0 { deal.ceiling = none }
    if rng.below(2) == 0 { deal.days = none }
  }

  office
}

test "the audit agrees with the model around contracts with no ceiling or no end" {
  var rng = random.new(2027), covered = 0
  for _ in 0..500 {
    var office = draw_with_blanks(edit rng)
    office.drop_rival_grades()
    _ = check(office)
    for at, use in office.uses() {
      if office.deals[at].ceiling is none { covered += use.covered.size }
    }
  }

  expect covered >= 500
}
