// Recognizes established repeat orders: the same thing, for about the same amount, at a steady
// pace.
//
// A series is all the orders for one thing that no contract covers, or a slice of those. Orders are
// known by their positions in the entries, and an index is only ever a place in a series.
import ./entries { Entry }
import ./findings { is_selection }
import ./pace { Pace }
import ./regularity {
  irregularities_in, is_pattern, is_same_thing, is_steady, may_follow, plain_words, repeats,
  stretches,
}

part changes, proofs/recurring

const min_orders = 4
const min_span_days = 56

// A pattern may have one irregularity, which is a pause or an extra order, for each this many of
// its orders. So a purchase that's split in two every month isn't taken for two monthly patterns.
const orders_per_irregularity = 3

// A pattern's stretches, between missed orders, have this many orders on average. Counting pauses
// isn't enough, since a run of split purchases could be cut into short patterns that each pass.
const orders_per_stretch = 3

// A run is given up once it has this many more irregularities than it may.
const hopeless_irregularities = 10

// A run's pace is that of this many of its first orders.
const pace_sample = 10

// A run is followed at most this many times, in search of a pace that's its own.
const max_passes = 3

// `members` are positions in the entries, in rising order.
pub data Pattern { members: List<Size>, pace: Pace }

fn Pattern.first_position(self) -> Size { @members[0] }
fn Pattern.last_position(self) -> Size { @members[@members.size - 1] }

// `all` has to be in the order that `entries.prepare` gives.
pub fn patterns(all: [Entry]) -> List<Pattern> {
  claim every pattern in result { is_pattern(pattern.members, pattern.pace.days, all) }

  var found = List<Pattern>()
  for thing, series in series_by_thing(all) {
    proof all_orders_make_a_series(thing, series, all)
    found.append(patterns_in(all, series))
  }

  found
}

// The project, the supplier family and the words of what was bought.
type Thing = (Text, Text, List<Text>)

fn series_by_thing(all: [Entry]) -> Map<Thing, List<Size>> {
  claim every thing, series in result { lists_all(series, thing, all, all.size) }

  var found = Map<Thing, List<Size>>()
  for position, entry in all {
    invariant every thing, series in found { lists_all(series, thing, all, position) }
    invariant every earlier in 0..position {
      all[earlier].is_covered() or any thing, _ in found { is_for(all[earlier], thing) }
    }

    if entry.is_covered() { continue }

    // A word with a digit in it is often a reference that changes each time.
    words = entry.wording.stems.filter(stem => not stem.bytes.any(byte => byte.is_digit()))
    prove words == plain_words(entry)
    found.get_or_insert((entry.order.project.key, entry.family, words), []).push(position)
  }

  found
}

// A run that begins before one of the changes ends before it.
fn patterns_between(all: [Entry], series: [Size], changes: [Change]) -> List<Pattern> {
  proved require is_series(series, all)
  claim every pattern in result { is_pattern(pattern.members, pattern.pace.days, all) }

  var found = List<Pattern>(), index = 0
  for end_index in end_indexes(series, changes) {
    while index < end_index {
      if pattern_from(all, series[index..end_index]) is some(pattern)
          and not (found.last() is some(previous) and is_too_soon(all, previous, pattern)) {
        index = index_after(series, pattern.last_position())
        found.push(pattern)
      } else {
        index += 1
      }
    }
  }

  found
}

// Where each piece ends, once the series is cut at the changes.
fn end_indexes(series: [Size], changes: [Change]) -> List<Int> {
  changes.map(change => index_after(series, change.last_before)).sorted() + [series.size]
}

fn index_after(series: [Size], position: Size) -> Int {
  series.partition_point(each => each <= position)
}

// Whether `next` starts too early for either pace. If that were allowed, one order of a split could
// end a pattern and another begin the next.
fn is_too_soon(all: [Entry], previous: Pattern, next: Pattern) -> Bool {
  wait = all[previous.last_position()].days_until(all[next.first_position()])
  wait < shortest_wait(previous.pace, next.pace)
}

fn shortest_wait(one: Pace, other: Pace) -> Int { min(one.shortest_gap(), other.shortest_gap()) }

// The pattern that begins with the first order of `series`. The first guess at its pace counts
// extra orders too, so the run is followed again if its own orders have another pace.
fn pattern_from(all: [Entry], series: [Size]) -> Pattern? {
  proved require is_series(series, all)
  claim if result is some(pattern) { is_pattern(pattern.members, pattern.pace.days, all) }

  var pace = try pace_of(all, series)
  for _ in 0..max_passes {
    members = try follow(all, series, pace)
    own_pace = try pace_of(all, members)
    if own_pace == pace { return Pattern { members, pace } }
    pace = own_pace
  }

  none
}

// The longest established run at this pace from the first order of `series`. It begins and ends
// with an interval that's on time, so that it can't swallow a stray order before or after it.
fn follow(all: [Entry], series: [Size], pace: Pace) -> List<Size>? {
  proved require is_series(series, all)
  claim if result is some(found) { is_pattern(found, pace.days, all) }

  var members: List<Size> = [series[0]]
  var index = 0, irregularities = 0, stretch_count = 1, sound_size = 1
  while irregularities <= members.size / orders_per_irregularity + hopeless_irregularities {
    invariant 0 <= index < series.size and 1 <= sound_size <= members.size
    invariant members[0] == series[0] and members[members.size - 1] == series[index]
    invariant is_steady(members, pace.days, all)
    invariant every member in members { is_same_thing(all[series[0]], all[member]) }
    invariant irregularities == irregularities_in(members, pace.days, all)
    invariant 3 * irregularities_in(members[..sound_size], pace.days, all) <= sound_size
    invariant stretch_count == stretches(members, pace.days, all)
    invariant sound_size == 1 or 3 * stretches(members[..sound_size], pace.days, all) <= sound_size

    step = next_beat(all, series[index..], pace) else break
    proof repeats_are_steps(series, index, series[index], all)
    proof repeats_are_steps(series, index + step, series[index + step], all)
    gap = all[series[index]].days_until(all[series[index + step]])
    is_on_time = not pace.is_late(gap)
    if index == 0 and not is_on_time { return none }
    irregularities += step - 1 + if is_on_time { 0 } else { 1 }
    if not is_on_time and pace.misses_an_order(gap) { stretch_count += 1 }
    index += step
    members.push(series[index])
    if is_on_time
        and irregularities <= members.size / orders_per_irregularity
        and stretch_count <= members.size / orders_per_stretch {
      sound_size = members.size
    }
  }

  members.truncate(sound_size)
  span = all[members[0]].days_until(all[members[sound_size - 1]])
  if sound_size < min_orders or span < min_span_days { return none }
  members
}

// The median of the first few intervals, unless most of those orders share a day.
fn pace_of(all: [Entry], series: [Size]) -> Pace? {
  sample = series.first_items(pace_sample)
  if sample.size < min_orders { return none }
  gaps =
    List.filled_by(sample.size - 1, i => all[sample[i]].days_until(all[sample[i + 1]])).sorted()
  days = gaps[gaps.size / 2]
  if days == 0 { none } else { Pace { days } }
}

// The index of the order that best continues from the first of `series`. Its amount is within a
// fifth of that one's, and at most two beats are missed.
fn next_beat(all: [Entry], series: [Size], pace: Pace) -> Size? {
  proved require is_selection(series, all.size), series.size > 0
  claim if result is some(index) {
    0 < index < series.size and may_follow(all[series[0]], all[series[index]], pace.days)
  }

  previous = all[series[0]]
  var best: Size? = none, best_miss = (0, 0)
  for index in 1..series.size {
    entry = all[series[index]]
    gap = previous.days_until(entry)
    if gap > pace.longest_gap() { break }
    change = (entry.order.amount - previous.order.amount).abs().units
    if gap < pace.shortest_gap() or change > previous.order.amount.units / 5 { continue }

    miss = ((gap - pace.days).abs(), change)
    if best is none or miss < best_miss {
      best = index
      best_miss = miss
    }
  }

  best
}
