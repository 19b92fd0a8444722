// Compares what the audit finds in an office with what the model does.
import random
import ./audit
import ./authority { Powers }
import ./draws
import ./entries { Closeness }
import ./findings { Findings, Group }
import ./limits { Limits }
import ./model { Cents, Cluster, Deal, Grade, Leftover, Loan, Office }
import ./records { Contract, Money, Order }
import ./samples
import ./suppliers { Suppliers }

fn money(cents: Cents) -> Money { Money.units(cents.value) }

fn project(is_refit: Bool) -> Text {
  if is_refit { "Refit" } else { "Zoo" }
}

// Each order's id is the index of its purchase.
fn orders_of(office: Office) -> List<Order> {
  List.filled_by(office.purchases.size, index => {
    p = office.purchases[index]
    samples.order(
      index.zero_pad(6),
      p.day,
      money(p.cents),
      p.approver.name,
      p.goods.text,
      p.vendor.name,
      project(p.is_refit),
      office.cited(index).map(at => Size(at)),
    )
  })
}

fn contracts_of(office: Office) -> List<Contract> {
  office.deals.map(deal => {
    samples.contract(
      "c",
      deal.signed,
      deal.ceiling.map(ceiling => money(ceiling)),
      deal.approver.name,
      deal.vendor.name,
      deal.is_refit.map(is_refit => project(is_refit)) else "",
      deal.from,
      deal.days.map(days => deal.from + days),
    )
  })
}

fn powers_of(office: Office) -> Powers {
  limits = office.grades.map(grade => {
    until = grade.days.map(days => grade.from + days)
    samples.limit(grade.holder.name, money(grade.cents), grade.from, until)
  })

  delegations = office.loans.map(loan => {
    cap = loan.cap.map(cents => money(cents))
    samples.delegation(loan.giver.name, loan.receiver.name, cap, loan.from, loan.from + loan.days)
  })

  Powers { limits: Limits(limits), delegations }
}

// The office supplies the limits, the delegations and the window.
fn audited(orders: [Order], contracts: [Contract], office: Office) -> Findings {
  related = Suppliers([samples.relation("acme", "apex")])
  closeness = Closeness { window_days: office.window, min_similarity: 50 }
  audit.run(orders, contracts, powers_of(office), related, closeness)
}

// The index of the purchase that's at this position in the entries.
fn Findings.index(self, position: Int) -> Int {
  @entries[position].order.id.to_int() else panic("ids are numbers")
}

fn Findings.indexes(self, group: Group) -> List<Int> {
  group.members.map(position => @index(position))
}

fn Findings.patterns(self) -> List<Group> {
  @groups.filter(group => group.verdict is :recurring(_))
}

fn check_authority(findings: Findings, office: Office) {
  for position, entry in findings.entries {
    expect entry.authority.amount.units == office.authority(findings.index(position))
  }
}

fn check_honored(findings: Findings, office: Office) {
  for at, standing in findings.contracts { expect standing.is_honored() == office.is_honored(at) }
}

// Contracts with a ceiling are honored just as if there were no others.
fn check_only_ceilings_decide(findings: Findings, office: Office) {
  with_ceilings = findings.contracts.filter(standing => standing.contract.ceiling is not none)
  alone = audited([], with_ceilings.map(standing => standing.contract), office)
  expect alone.contracts.map(standing => standing.is_honored())
    == with_ceilings.map(standing => standing.is_honored())
}

fn check_covers(findings: Findings, office: Office) {
  uses = office.uses()
  covered = uses.flat_map(use => use.covered)
  refused = Map.of_pairs(uses.flat_map(use => use.refused))
  for position, entry in findings.entries {
    index = findings.index(position)
    expect entry.is_covered() == covered.has(index)
    expect refused.get(index)
      == if entry.cover is :not_covered(reason) { reason.text } else { none }
  }
}

// The other orders are flagged, cleared and recurring just as if the covered ones weren't there.
fn check_covered_orders_change_no_group(findings: Findings, office: Office) {
  if office.deals.is_empty() { return }
  others = findings.entries
    .filter(entry => not entry.is_covered())
    .map(entry => Order { ..entry.order, contract: none })
  expect main_groups(findings) == main_groups(audited(others, [], office))
}

// The purchases in each group that isn't a leftover.
fn main_groups(findings: Findings) -> List<List<Int>> {
  findings.groups
    .filter(group => group.verdict is not :leftover(_, _))
    .map(group => findings.indexes(group))
}

// The purchases that the model covers, and those that the audit found to be recurring.
fn set_aside(findings: Findings, office: Office) -> List<Int> {
  office.uses().flat_map(use => use.covered)
    + findings.patterns().flat_map(group => findings.indexes(group))
}

fn check_flagged_and_cleared(findings: Findings, office: Office) {
  groups = findings.groups
    .filter(group => group.verdict is :flagged | :cleared(_))
    .map(group => Cluster {
      members: findings.indexes(group),
      total: group.total.units,
      signer: if group.verdict is :cleared(signer) { findings.index(signer) } else { none },
    })

  expected = model.expected_groups(office, set_aside(findings, office))
  expect groups.sorted_by(group => group.members[0])
    == expected.sorted_by(group => group.members[0])
}

fn check_leftovers(findings: Findings, office: Office) {
  leftovers = findings.groups.filter_map(group => {
    :leftover(partner, needed_higher_approval) = group.verdict else return none
    members = findings.indexes(group)
    Leftover { members, partner: findings.index(partner), needed_higher_approval }
  })

  expected = model.expected_leftovers(office, set_aside(findings, office))
  expect leftovers.sorted_by(group => group.partner) == expected.sorted_by(group => group.partner)
}

fn check_signers_had_authority(findings: Findings) {
  for group in findings.groups {
    if group.verdict is :cleared(signer) {
      expect findings.entries[signer].authority.amount >= group.total
    }
  }
}

fn check_no_order_is_in_two_groups(findings: Findings) {
  reported = findings.groups.flat_map(group => group.members)
  expect Set.of(reported).size == reported.size
}

// Returns how many recurring patterns the office has.
fn check(take office: Office) -> Int {
  office.drop_rival_grades()
  findings = audited(orders_of(office), contracts_of(office), office)
  check_authority(findings, office)
  check_honored(findings, office)
  check_only_ceilings_decide(findings, office)
  check_covers(findings, office)
  check_covered_orders_change_no_group(findings, office)
  check_flagged_and_cleared(findings, office)
  check_leftovers(findings, office)
  check_signers_had_authority(findings)
  check_no_order_is_in_two_groups(findings)
  findings.patterns().size
}

// The same office, with everything in ten days.
fn crowded(take office: Office) -> Office {
  for edit purchase in office.purchases { purchase.day %= 10 }
  for edit grade in office.grades {
    grade = Grade { ..grade, from: grade.from % 10, days: grade.days.map(days => days % 10) }
  }

  for edit loan in office.loans {
    loan = Loan { ..loan, from: loan.from % 10, days: loan.days % 10 }
  }

  for edit deal in office.deals {
    deal = Deal {
      ..deal,
      from: deal.from % 10,
      days: deal.days.map(days => days % 10),
      signed: deal.signed % 10,
    }
  }

  office.window %= 10
  office
}

test "the audit agrees with the model" (office: Office) {
  for each_office in [Office { ..office, deals: [] }, office] {
    _ = check(each_office)
    _ = check(crowded(each_office))
  }
}

test "the audit agrees with the model in busy offices" {
  var rng = random.new(2027)
  for _ in 0..1000 { _ = check(draws.draw_busy(edit rng)) }
}

test "the audit agrees with the model around recurring patterns" {
  var rng = random.new(2027), patterns = 0
  for _ in 0..400 { patterns += check(draws.draw_long(edit rng)) }
  expect patterns >= 400
}

test "the audit agrees with the model around contracts" {
  var rng = random.new(2027), patterns = 0, covered = 0
  for _ in 0..500 {
    var office = draws.draw_with_deals(edit rng)
    office.drop_rival_grades()
    patterns += check(office)
    covered += office.uses().sum(use => use.covered.size)
  }

  expect patterns >= 200 and covered >= 1000
}

test "the audit agrees with the model around contracts with no ceiling or no end" {
  var rng = random.new(2027), covered = 0
  for _ in 0..500 {
    var office = draws.draw_with_blanks(edit rng)
    office.drop_rival_grades()
    _ = check(office)
    for at, use in office.uses() {
      if office.deals[at].ceiling is none { covered += use.covered.size }
    }
  }

  expect covered >= 500
}
