// Writes the findings for the auditor to read.
import printf
import time { Date }
import unicode
import ./authority { Authority }
import ./contracts { Standing }
import ./entries { Closeness, Entry }
import ./findings { Findings, Group, Verdict, cents }
import ./limits { Limits }
import ./pace { Pace }
import ./records { Delegation, Money, Name, Order, Relation }
import ./splits { clearances_are_true }
import ./suppliers { Suppliers }

part report/outline, report/groups, report/contracts, report/evidence, report/phrases

// What the report needs to explain a group. `has_contracts` is true even for an empty table of
// them.
pub data Context {
  limits: read Limits,
  suppliers: read Suppliers,
  closeness: Closeness,
  has_contracts: Bool,
}

pub fn write(findings: Findings, context: Context) -> Text {
  proved require clearances_are_true(findings, context.closeness)

  Sections { flagged, leftover, cleared, recurring, contracts } = sections(findings, context)
  var summary: List<Text> = [
    "Checked {findings.entries.size.with_noun("order", "orders")}.",
    "Groups flagged: {flagged.size.with_commas()}",
    "Groups cleared by a delegation or a senior signature: {cleared.size.with_commas()}",
    "Recurring patterns set aside: {recurring.size.with_commas()}",
  ]
  if not leftover.is_empty() {
    needed = findings.groups.count(group => group.verdict is :leftover(_, true))
    summary.push(
      "Leftover groups: {leftover.size.with_commas()} ({needed.with_commas()} needed higher approval)"
    )
  }

  if context.has_contracts {
    not_honored = findings.contracts.count(standing => not standing.is_honored())
    not_covered = findings.entries.count(entry => entry.cover is :not_covered(_))
    summary.push(
      "Contracts: {contracts.size.with_commas()} ({not_honored.with_commas()} not honored, {not_covered.with_noun("order", "orders")} not covered)"
    )
  }

  ([section(summary)] + flagged + leftover + cleared + recurring + contracts).join("\n")
}

data Sections {
  flagged: List<Text>,
  leftover: List<Text>,
  cleared: List<Text>,
  recurring: List<Text>,
  contracts: List<Text>,
}

fn sections(findings: Findings, context: Context) -> Sections {
  proved require clearances_are_true(findings, context.closeness)

  // There's a section for each group, of its own kind.
  claim result.flagged.size == findings.groups.count(group => group.verdict is :flagged)
  claim result.leftover.size == findings.groups.count(group => group.verdict is :leftover(_, _))
  claim result.cleared.size == findings.groups.count(group => group.verdict is :cleared(_))
  claim result.recurring.size == findings.groups.count(group => group.verdict is :recurring(_))
  claim result.contracts.size == findings.contracts.size

  all = findings.entries
  groups = in_report_order(findings)
  titles = group_titles(groups)
  listings = contract_listings(findings)
  homes = home_titles(all, groups, titles, listings)

  var flagged = List<Text>(), leftover = List<Text>(), cleared = List<Text>()
  var recurring = List<Text>()
  for at, group in groups {
    invariant flagged.size == groups[..at].count(each => each.verdict is :flagged)
    invariant leftover.size == groups[..at].count(each => each.verdict is :leftover(_, _))
    invariant cleared.size == groups[..at].count(each => each.verdict is :cleared(_))
    invariant recurring.size == groups[..at].count(each => each.verdict is :recurring(_))

    title = titles[at]
    members = group.members.map(member => all[member])
    match group.verdict {
      :flagged => flagged.push(flagged_section(title, group, members, context))
      :leftover(partner, _) => {
        prove cents([partner] + group.members, all)
          == all[partner].order.amount.units + group.total.units
        leftover.push(
          leftover_section(title, group, members, all[partner], homes[partner], context)
        )
      }
      :cleared(signer) => cleared.push(cleared_section(title, group, members, all[signer], context))
      :recurring(pace) => recurring.push(recurring_section(title, group, members, pace))
    }
  }

  contracts = listings.map(listing => {
    standing = findings.contracts[listing.contract]
    citing = listing.citing.map(position => all[position])
    contract_section(listing.title, standing, citing, findings.contracts, context.limits)
  })

  Sections { flagged, leftover, cleared, recurring, contracts }
}
