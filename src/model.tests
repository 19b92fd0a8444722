// A slow, plain reading of README.md, which uses none of the program's code. It's told which orders
// are recurring, since drawn_patterns.tests judges those.

pub type Person = ann | bea | cy | di
pub type Vendor = acme | apex | bolt  // Only the first two are related.
pub type Day = Int where 0 <= it <= 199

pub table Cents | value: Int {
  one           | 1
  small         | 200_000
  medium        | 499_999
  large         | 500_000
  huge          | 2_000_000
}

// The first two and the last two are alike, but not the first and the last.
pub table Goods | text: Str      | rank: Int {
  chairs        | "chairs"       | 0
  both          | "chairs desks" | 1
  desks         | "desks"        | 2
}

pub data Purchase {
  day: Day,
  cents: Cents,
  approver: Person,
  goods: Goods,
  vendor: Vendor,
  is_refit: Bool,
  cites: u8? = none,  // This counts round and round the office's deals.
}

// A contract. It's for any project if `is_refit` is none.
pub data Deal {
  vendor: Vendor,
  is_refit: Bool?,
  ceiling: Cents?,
  from: Day,
  days: Day?,
  approver: Person,
  signed: Day,
}

pub data Grade { holder: Person, cents: Cents, from: Day, days: Day? }
pub data Loan { giver: Person, receiver: Person, cap: Cents?, from: Day, days: Day }

pub data Office {
  purchases: List<Purchase>,
  grades: List<Grade>,
  loans: List<Loan>,
  window: Day,
  deals: List<Deal> = [],
}

pub fn own_limit(office: Office, person: Person, day: Int) -> Int {
  for start in reverse 0..day + 1 {
    for grade in office.grades {
      has_ended = grade.days is some(days) and grade.from + days < day
      if grade.holder == person and grade.from == start and not has_ended {
        return grade.cents.value
      }
    }
  }

  0
}

// Tries every chain of delegations that visits nobody twice.
fn held(office: Office, person: Person, day: Int, visited: [Person]) -> Int {
  var best = own_limit(office, person, day)
  for loan in office.loans {
    if loan.receiver != person or visited.has(loan.giver) { continue }
    if not (loan.from <= day <= loan.from + loan.days) { continue }
    given = held(office, loan.giver, day, visited + [loan.giver])
    best = max(best, if loan.cap is some(cap) { min(cap.value, given) } else { given })
  }

  best
}

fn is_alike(first: Purchase, later: Purchase, window: Int) -> Bool {
  later.day - first.day <= window
    and first.is_refit == later.is_refit
    and (first.vendor == :bolt) == (later.vendor == :bolt)
    and (first.goods.rank - later.goods.rank).abs() <= 1
}

pub fn Office.total(self, group: [Int]) -> Int { group.sum(index => @purchases[index].cents.value) }

pub fn Office.authority(self, index: Int) -> Int {
  purchase = @purchases[index]
  held(self, purchase.approver, purchase.day, [purchase.approver])
}

fn Office.signer(self, group: [Int]) -> Int? {
  group.first_where(index => @authority(index) >= @total(group))
}

// The position of the deal that a purchase cites.
pub fn Office.cited(self, index: Int) -> Int? {
  if @deals.is_empty() { return none }
  Int(try @purchases[index].cites) % @deals.size
}

pub fn Office.deal_authority(self, at: Int) -> Int {
  deal = @deals[at]
  held(self, deal.approver, deal.signed, [deal.approver])
}

// The deal at `at`, and those that are close to it.
pub fn Office.deals_near(self, at: Int) -> List<Int> {
  deal = @deals[at]
  List.filled_by(@deals.size, index => Int(index)).filter(index => {
    other = @deals[index]
    (deal.vendor == :bolt) == (other.vendor == :bolt)
      and (deal.is_refit is none or other.is_refit is none or deal.is_refit == other.is_refit)
      and deal.signed - @window <= other.signed <= deal.signed + @window
  })
}

// Of those, the ones that have a ceiling.
pub fn Office.deals_with(self, at: Int) -> List<Int> {
  @deals_near(at).filter(each => @deals[each].ceiling is not none)
}

pub fn Office.sum_with(self, at: Int) -> Int {
  @deals_near(at).filter_map(each => @deals[each].ceiling?.value).sum()
}

pub fn Office.is_honored(self, at: Int) -> Bool {
  ceiling = @deals[at].ceiling else return @deal_authority(at) > 0 and @deals_near(at) == [at]
  @deal_authority(at) >= ceiling.value
    and @deals_with(at).any(each => @deal_authority(each) >= @sum_with(at))
}

// The purchases that cite a deal, by date and id, and the reason for each that isn't covered.
pub data Use { covered: List<Int>, refused: List<(Int, Text)> }

pub fn Office.use_of(self, at: Int) -> Use {
  deal = @deals[at]
  citing = List
    .filled_by(@purchases.size, index => Int(index))
    .filter(index => @cited(index) == at)
    .sorted_by(index => @purchases[index].day)
  var use = Use { covered: [], refused: [] }
  for index in citing {
    p = @purchases[index]
    total = @total(use.covered + [index])
    reasons = [
      (not @is_honored(at), "contract not honored"),
      (p.vendor != deal.vendor, "another supplier"),
      (deal.is_refit == (not p.is_refit), "another project"),
      (
        p.day < deal.from or (deal.days is some(days) and p.day - deal.from > days),
        "outside its period",
      ),
      (p.day < deal.signed, "before it was signed"),
      (deal.ceiling is some(ceiling) and total > ceiling.value, "over the ceiling"),
      (deal.ceiling is none and total > @deal_authority(at), "over the signer's authority"),
    ]
    if reasons.first_where(reason => reason.0) is some(first) {
      use.refused.push((index, "{first.1}"))
    } else {
      use.covered.push(index)
    }
  }

  use
}

pub fn Office.uses(self) -> List<Use> { List.filled_by(@deals.size, at => @use_of(at)) }

// A group's purchases, by their positions, and its total in cents. It's flagged if it has no
// signer, and otherwise cleared.
pub data Cluster { members: List<Int>, total: Int, signer: Int? }

// `set_aside` are the covered and the recurring purchases.
pub fn expected_groups(office: Office, set_aside: [Int]) -> List<Cluster> {
  all = office.purchases
  by_date = List
    .filled_by(all.size, index => Int(index))
    .filter(index => not set_aside.has(index))
    .sorted_by(index => all[index].day)
  var reported = List<Cluster>(), approved = List<Cluster>()
  for at, first in by_date {
    members = by_date[at..].filter(index => {
      is_alike(all[first], all[index], office.window)
        and not reported.any(split => split.members.has(index))
    })

    if members.size < 2 or members[0] != first { continue }
    larger = approved.last_where(earlier => members.all(index => earlier.members.has(index)))
    signer = office.signer(members) else larger?.signer
    group = Cluster { members, total: office.total(members), signer }
    if signer is none { reported.push(group) } else { approved.push(group) }
  }

  for group in approved {
    members = group.members.filter(index => not reported.any(other => other.members.has(index)))
    if members.size < 2 or members[0] != group.members[0] { continue }
    total = office.total(members)
    if members.any(index => own_limit(office, all[index].approver, all[index].day) < total) {
      reported.push(Cluster { members, total, signer: office.signer(members) else group.signer })
    }
  }

  reported
}

// `members` are by date and id, and don't include the partner.
pub data Leftover { members: List<Int>, partner: Int, needed_higher_approval: Bool }

// In the order of the report.
pub fn expected_leftovers(office: Office, set_aside: [Int]) -> List<Leftover> {
  all = office.purchases
  groups = expected_groups(office, set_aside)
  flagged = groups.filter(group => group.signer is none).flat_map(group => group.members)
  left = List
    .filled_by(all.size, index => Int(index))
    .filter(index => not set_aside.has(index) and not groups.any(group => group.members.has(index)))
    .sorted_by(index => all[index].day)
  partners = flagged + set_aside

  var leftovers = List<Leftover>()
  for partner in partners {
    members = left.filter(index => partner_of(all[index], partners, office) == partner)
    if members.is_empty() { continue }
    together = members + [partner]
    total = office.total(together)
    if together.any(index => own_limit(office, all[index].approver, all[index].day) < total) {
      needed_higher_approval = office.signer(together) is none
      leftovers.push(Leftover { members, partner, needed_higher_approval })
    }
  }

  leftovers.sorted_by(
    group => (-office.total(group.members), all[group.members[0]].day, group.members[0])
  )
}

fn partner_of(purchase: Purchase, partners: [Int], office: Office) -> Int? {
  all = office.purchases
  partners
    .filter(index => is_alike(all[index], purchase, office.window))
    .filter(index => is_alike(purchase, all[index], office.window))
    .sorted_by(index => (all[index].day, index))
    .sorted_by(index => (all[index].day - purchase.day).abs())
    .sorted_by(index => -all[index].cents.value)
    .first()
}

// The program refuses two limits for one person that start on the same day.
pub fn Office.drop_rival_grades(edit self) {
  @grades.sort_by(grade => (Int(grade.holder), grade.from))
  @grades.dedup_by(grade => (Int(grade.holder), grade.from))
}
