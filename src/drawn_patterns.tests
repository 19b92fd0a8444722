// Holds the patterns in drawn orders to the rules in README.md and NOTES.md. The rules are written
// out again here, on the drawn values, so that they share nothing with the search.
import random { Rng }
import ./audit
import ./authority { Powers }
import ./entries { Closeness }
import ./findings { Findings, Group }
import ./limits { Limits }
import ./records { Money }
import ./samples
import ./suppliers { Suppliers }

// Two orders are for the same thing if they have the same `thing`.
table Kind  | thing: Int | description: Str    | supplier: Str | project: Str {
  plain     | 0          | "Cleaning"          | "Acme"        | "Site"
  numbered  | 0          | "Cleaning ref AB12" | "Acme"        | "SITE"
  related   | 0          | "Cleaning for May"  | "Apex"        | "Site"
  reworded  | 1          | "Window cleaning"   | "Acme"        | "Site"
  unrelated | 2          | "Cleaning"          | "Bolt"        | "Site"
  elsewhere | 3          | "Cleaning"          | "Acme"        | "Zoo"
}

data Purchase { day: Int, cents: Int, kind: Kind }

// Ann approves everything, and may approve 5,000. Each order's id is its index.
fn audited(purchases: [Purchase]) -> Findings {
  orders = List.filled_by(purchases.size, index => {
    p = purchases[index]
    samples.order(
      index.zero_pad(6),
      p.day,
      Money.units(p.cents),
      "Ann",
      p.kind.description,
      p.kind.supplier,
      p.kind.project,
    )
  })

  audit.run(
    orders,
    [],
    Powers { limits: Limits([samples.limit("Ann", 5000)]), delegations: [] },
    Suppliers([samples.relation("Acme", "Apex")]),
    Closeness { window_days: 14, min_similarity: 50 },
  )
}

fn flagged(findings: Findings) -> List<Group> {
  findings.groups.filter(group => group.verdict is :flagged)
}

fn indexes(members: [Size], findings: Findings) -> List<Int> {
  members.map(at => findings.entries[at].order.id.to_int() else panic("ids are numbers"))
}

fn check_pattern(members: [Int], pace: Int, all: [Purchase]) {
  first = members[0]
  last = members[members.size - 1]
  expect members.size >= 4 and all[last].day - all[first].day >= 8 * 7
  expect members.all(index => all[index].kind.thing == all[first].kind.thing)
  for at in 1..members.size {
    before = all[members[at - 1]].cents
    expect 5 * (all[members[at]].cents - before).abs() <= before
  }

  gaps = List.filled_by(members.size - 1, at => all[members[at + 1]].day - all[members[at]].day)
  first_nine = gaps.first_items(9).sorted()
  expect pace == first_nine[first_nine.size / 2]

  slack = max(2, pace / 5)
  expect gaps.all(gap => gap > 0 and pace - slack <= gap <= 3 * pace + slack)
  expect gaps[0] <= pace + slack and gaps[gaps.size - 1] <= pace + slack

  expect 3 * (1 + gaps.count(gap => gap > pace + slack and 2 * gap >= 3 * pace)) <= members.size

  var irregularities = gaps.count(gap => gap > pace + slack)
  for index, other in all {
    place = (other.day, Int(index))
    is_between = (all[first].day, first) < place < (all[last].day, last)
    if is_between and other.kind.thing == all[first].kind.thing and not members.has(index) {
      irregularities += 1
    }
  }

  expect 3 * irregularities <= members.size
}

// Returns how many patterns there were.
fn check_patterns(purchases: [Purchase]) -> Int {
  findings = audited(purchases)
  var found = List<(List<Int>, Int)>()
  for group in findings.groups {
    if group.verdict is :recurring(pace) {
      found.push((indexes(group.members, findings), pace.days))
    }
  }

  for at, (members, pace) in found {
    check_pattern(members, pace, purchases)
    for (others, other_pace) in found[..at] {
      if purchases[members[0]].kind.thing != purchases[others[0]].kind.thing { continue }
      faster = min(pace, other_pace)
      for one in members {
        nearest = others.map(other => (purchases[one].day - purchases[other].day).abs()).min()
        expect nearest is some(gap) and gap > 0 and gap >= faster - max(2, faster / 5)
      }
    }
  }

  found.size
}

// A few runs of repeat orders, which now and then go just to the edge of a rule, or just past it,
// and some strays.
fn draw_untidy(edit rng: Rng) -> List<Purchase> {
  var purchases = List<Purchase>()
  for _ in 0..1 + rng.below(3) {
    pace = [1, 2, 5, 7, 10, 14, 19, 30, 91][rng.below(9)]
    slack = max(2, pace / 5)
    odd_gaps = [
      0,
      pace - slack - 1,
      pace - slack,
      pace + slack,
      pace + slack + 1,
      2 * pace,
      3 * pace + slack,
      3 * pace + slack + 1,
    ]
    rarity = [8, 24, 100][rng.below(3)]
    kind = Kind.all[rng.below(6)]
    var day = rng.below(100), cents = 100_000 + rng.below(300_000)
    for _ in 0..3 + rng.below(8 + 80 / pace) {
      purchases.push(Purchase { day, cents, kind: Kind.all.get(rng.below(5 * rarity)) else kind })
      day += max(0, odd_gaps.get(rng.below(rarity)) else pace + rng.below(3) - 1)
      fifth = cents / 5
      cents += [-fifth - 1, -fifth, fifth, fifth + 1].get(rng.below(2 * rarity)) else 0
    }
  }

  for _ in 0..rng.below(8) {
    near = purchases[rng.below(purchases.size)]
    cents = if rng.below(2) == 0 { near.cents } else { rng.below(500_000) }
    purchases.push(Purchase { ..near, day: near.day + rng.below(12), cents })
  }

  rng.shuffle(edit purchases)
  purchases
}

test "every pattern keeps the rules" (seed: Int) {
  var rng = random.new(seed)
  _ = check_patterns(draw_untidy(edit rng))
}

test "every pattern keeps the rules, in enough draws to hold many" {
  var rng = random.new(2027), count = 0
  for _ in 0..1500 { count += check_patterns(draw_untidy(edit rng)) }
  expect count >= 500
}

// Orders of about 4,000 for one thing, for eight weeks or more. They're up to a day off the pace,
// unless it's so fast that two of them could then be on time for one beat (NOTES.md).
fn draw_steady(edit rng: Rng, pace: Int) -> List<Purchase> {
  var purchases = List<Purchase>(), day = 0
  count = 4 + rng.below(12)
  while purchases.size < count or purchases[purchases.size - 1].day < 56 {
    purchases.push(Purchase {
      day,
      cents: 380_000 + rng.below(40_000),
      kind: Kind.all[rng.below(3)],
    })

    day += if pace > 5 { pace + rng.below(3) - 1 } else { pace }
  }

  purchases
}

test "steady orders are set aside whole" (seed: Int) {
  var rng = random.new(seed)
  purchases = draw_steady(edit rng, 1 + rng.below(100))
  findings = audited(purchases)
  expect findings.groups.size == 1 and findings.groups[0].verdict is :recurring(_)
  expect findings.groups[0].members.size == purchases.size
}

// The parts look just like the pattern's own orders, so one may change places with one of those.
// At a pace of months, a part could begin the pattern (NOTES.md), so none is that slow here.
test "a split that's hidden among steady orders is still flagged" (seed: Int) {
  var rng = random.new(seed)
  var purchases = draw_steady(edit rng, 7 + rng.below(25))
  day = rng.below(purchases[purchases.size - 1].day - 1)
  parts = 2 + rng.below(3)
  for _ in 0..parts {
    purchases.push(Purchase { day: day + rng.below(2), cents: 400_000, kind: :plain })
  }

  _ = check_patterns(purchases)
  findings = audited(purchases)

  // At a pace of six days, eight make two intervals that are on time, so one part may fit between.
  has_room = findings.groups.any(group => group.verdict is :recurring(pace) and pace.days == 6)
  left = if has_room { parts - 1 } else { parts }
  expect left < 2 or flagged(findings).sum(group => group.members.size) >= left
}

// The parts are anywhere in the window, and the wait for the next split is clearly longer.
test "a split in two is flagged each time, however often it's repeated" {
  var rng = random.new(2027)
  for _ in 0..1000 {
    longest_lag = rng.below(15)
    shortest_wait = 15 + longest_lag / 2 + rng.below(40)
    splits = 1 + rng.below(12)
    var purchases = List<Purchase>(), day = 0
    for _ in 0..splits {
      lag = max(0, longest_lag - rng.below(3))
      for part_day in [day, day + lag] {
        cents = 380_000 + rng.below(40_000)
        purchases.push(Purchase { day: part_day, cents, kind: Kind.all[rng.below(3)] })
      }

      day += lag + shortest_wait + rng.below(4)
    }

    expect flagged(audited(purchases)).map(group => group.members.size) == List.filled(splits, 2)
  }
}

// Orders for one thing from day 0, for eight weeks or more, and often only just. They may stray to
// the edge of the leeway, and their amounts may drift by up to a fifth.
fn draw_run(edit rng: Rng) -> List<Purchase> {
  pace = [1, 2, 3, 4, 5, 6, 7, 7, 8, 10, 14, 14, 15, 21, 28, 30, 30, 60, 91][rng.below(19)]
  leeway = [0, 1, max(2, pace / 5)][rng.below(3)]
  drift = [0, 0, 5, 20][rng.below(4)]
  count = 4 + rng.below([1, 8, 40][rng.below(3)])
  var run = List<Purchase>(), day = 0, cents = [300_000, 300_000, 370_000, 4000][rng.below(4)]
  while run.size < count or run[run.size - 1].day < 56 {
    run.push(Purchase { day, cents, kind: :plain })
    day += max(1, pace - leeway + rng.below(2 * leeway + 1))
    cents += cents * (rng.below(2 * drift + 1) - drift) / 100
  }

  run
}

// The pace of the pattern that has all of the orders, if there's one with no pause.
fn pace_alone(run: [Purchase]) -> Int? {
  [group] = audited(run).groups else return none
  :recurring(pace) = group.verdict else return none
  gaps = List.filled_by(run.size - 1, at => run[at + 1].day - run[at].day)
  is_even = gaps.all(gap => gap <= pace.days + max(2, pace.days / 5))
  if group.members.size == run.size and is_even { pace.days } else { none }
}

// Two runs that are each a pattern alone. The second starts as soon as it may, or on or near a beat
// of either, or long after.
fn draw_change(edit rng: Rng) -> (List<Purchase>, List<Purchase>) {
  loop {
    first = draw_run(edit rng)
    second = draw_run(edit rng)
    first_pace = pace_alone(first) else continue
    second_pace = pace_alone(second) else continue
    faster = min(first_pace, second_pace)
    soonest = max(1, faster - max(2, faster / 5))
    waits = [soonest, first_pace, second_pace, soonest + rng.below(4 * first_pace), 365]
    start = first[first.size - 1].day + waits[rng.below(5)]
    return (first, second.map(purchase => Purchase { ..purchase, day: start + purchase.day }))
  }
}

fn recurring_count(purchases: [Purchase]) -> Int {
  audited(purchases).groups
    .sum(group => if group.verdict is :recurring(_) { group.members.size } else { 0 })
}

test "two runs that are each a pattern alone are both set aside" {
  var rng = random.new(2027)
  for _ in 0..2000 {
    (first, second) = draw_change(edit rng)
    both = first + second
    days = both.map(purchase => purchase.day)
    expect (days, recurring_count(both)) == (days, both.size)
    _ = check_patterns(both)
  }
}

// Drops the order at `at`, or adds an extra one after it.
fn disturbed(run: [Purchase], at: Size, edit rng: Rng) -> List<Purchase> {
  if rng.below(2) == 0 { return run[..at] + run[at + 1..] }
  extra = Purchase { ..run[at], day: run[at].day + rng.below(run[at + 1].day - run[at].day) }
  run[..at + 1] + [extra] + run[at + 1..]
}

test "a pause or an extra order that's far from a change of pace doesn't hide it" {
  var rng = random.new(2027), tried = 0
  for _ in 0..2000 {
    var (first, second) = draw_change(edit rng)
    if first.size > 24 {
      first = disturbed(first, 11 + rng.below(first.size - 23), edit rng)
    }

    if second.size > 14 {
      second = disturbed(second, 11 + rng.below(second.size - 13), edit rng)
    }

    if first.size < 24 and second.size < 14 { continue }
    if check_patterns(first) != 1 or check_patterns(second) != 1 { continue }

    tried += 1
    both = first + second
    days = both.map(purchase => purchase.day)
    missing = recurring_count(first) + recurring_count(second) - recurring_count(both)
    expect (days, max(missing, 0)) == (days, 0)
    _ = check_patterns(both)
  }

  expect tried >= 500
}
