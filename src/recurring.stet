// Recognizes established repeat orders: the same thing, for about the same amount, at a steady
// pace.
import ./entries { Entry }

const min_orders = 4
const min_span_days = 56

// A pattern may have one irregularity, which is a pause or an extra order, for each this many of
// its orders. So a purchase that's split in two every month isn't taken for two monthly patterns.
const orders_per_irregularity = 3

// A run is given up once it has this many more irregularities than it may.
const hopeless_irregularities = 10

// A run is followed at most this many times, in search of a pace that's its own.
const max_passes = 3

// `members` are positions in the entries, in rising order.
pub data Pattern { members: List<Size>, gap_days: Int }

fn Pattern.last(self) -> Size { @members[@members.size - 1] }

// `all` has to be in the order that `entries.prepare` gives.
pub fn patterns(all: [Entry]) -> List<Pattern> {
  var series_by_kind = Map<(Text, Text, List<Text>), List<Size>>()
  for position, entry in all {
    // A word with a digit in it is often a reference that changes each time.
    words = entry.wording.stems.filter(stem => not stem.bytes.any(byte => byte.is_digit()))
    series_by_kind.get_or_insert((entry.order.project.key, entry.family, words), []).push(position)
  }

  var found = List<Pattern>()
  for _, series in series_by_kind { found.append(patterns_in(all, series)) }

  found
}

// `series` is all the orders for one thing.
fn patterns_in(all: [Entry], series: [Size]) -> List<Pattern> {
  var found = List<Pattern>(), start = 0
  while start < series.size {
    if pattern_from(all, series[start..]) is some(pattern)
        and not (found.last() is some(previous) and is_too_soon(all, previous, pattern)) {
      start = series.partition_point(position => position <= pattern.last())
      found.push(pattern)
    } else {
      start += 1
    }
  }

  found
}

// Whether `next` starts too early for either pace. If that were allowed, one order of a split could
// end a pattern and another begin the next.
fn is_too_soon(all: [Entry], previous: Pattern, next: Pattern) -> Bool {
  faster = Pace { days: min(previous.gap_days, next.gap_days) }
  all[previous.last()].days_until(all[next.members[0]]) < faster.shortest_gap()
}

// The pattern that begins with the first order of `series`. The first guess at its pace counts
// extra orders too, so the run is followed again if its own orders have another pace.
fn pattern_from(all: [Entry], series: [Size]) -> Pattern? {
  var pace = try pace_of(all, series)
  for _ in 0..max_passes {
    members = try follow(all, series, pace)
    own_pace = try pace_of(all, members)
    if own_pace == pace { return Pattern { members, gap_days: pace.days } }
    pace = own_pace
  }

  none
}

// The longest established run at this pace from the first order of `series`. It begins and ends
// with an interval that's on time, so that it can't swallow a stray order before or after it.
fn follow(all: [Entry], series: [Size], pace: Pace) -> List<Size>? {
  var members: List<Size> = [series[0]]
  var at = 0, irregularities = 0, sound_size = 1
  while irregularities <= members.size / orders_per_irregularity + hopeless_irregularities {
    step = next_beat(all, series[at..], pace) else break
    is_on_time = all[series[at]].days_until(all[series[at + step]]) <= pace.days + pace.slack()
    if at == 0 and not is_on_time { return none }
    irregularities += step - 1 + if is_on_time { 0 } else { 1 }
    at += step
    members.push(series[at])
    if is_on_time and irregularities <= members.size / orders_per_irregularity {
      sound_size = members.size
    }
  }

  members.truncate(sound_size)
  span = all[members[0]].days_until(all[members[sound_size - 1]])
  if sound_size < min_orders or span < min_span_days { return none }
  members
}

type Pace { days: Int }

fn Pace.slack(self) -> Int { max(2, @days / 5) }
fn Pace.shortest_gap(self) -> Int { max(1, @days - @slack()) }

// The median of the first few intervals, unless most of those orders share a day.
fn pace_of(all: [Entry], series: [Size]) -> Pace? {
  sample = series.first_items(10)
  if sample.size < min_orders { return none }
  gaps =
    List.filled_by(sample.size - 1, i => all[sample[i]].days_until(all[sample[i + 1]])).sorted()
  days = gaps[gaps.size / 2]
  if days == 0 { none } else { Pace { days } }
}

// The index of the order that best continues from the first of `series`. Its amount is within a
// fifth of that one's, and at most two beats are missed.
fn next_beat(all: [Entry], series: [Size], pace: Pace) -> Size? {
  previous = all[series[0]]
  var best: Size? = none, best_miss = (0, 0)
  for index in 1..series.size {
    entry = all[series[index]]
    gap = previous.days_until(entry)
    if gap > 3 * pace.days + pace.slack() { break }
    change = (entry.order.amount - previous.order.amount).abs().units
    if gap < pace.shortest_gap() or change > previous.order.amount.units / 5 { continue }

    miss = ((gap - pace.days).abs(), change)
    if best is none or miss < best_miss {
      best = index
      best_miss = miss
    }
  }

  best
}
