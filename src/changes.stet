// Finds where a standing order changes its pace. Left to itself, the search judges a short run's
// pace by the orders after it, and lets a run go on into a faster one that keeps its beat.
part of recurring

// One run could end with the order at the position `last_before`, and another begin with the very
// next, at `first_after`. Cutting the series there may set `gain` more orders aside.
type Change { last_before: Size, first_after: Size, gain: Int }

// Cuts the series wherever one pattern can end and another begin, if that sets more orders aside.
fn patterns_in(all: [Entry], series: [Size]) -> List<Pattern> {
  proved require is_series(series, all)
  claim every pattern in result { is_pattern(pattern.members, pattern.pace.days, all) }

  var made = List<Change>(), found = patterns_between(all, series, [])
  while best_change(all, series, made, found) is some(change) {
    made.push(change)
    found = patterns_between(all, series, made)
  }

  found
}

// The next change that would set the most orders aside, if any would add to those of `found`. One
// that's only near the real change may add some too, but would leave no room for the right one.
fn best_change(all: [Entry], series: [Size], made: [Change], found: [Pattern]) -> Change? {
  proved require is_series(series, all)

  count = order_count(found)
  if count == 0 or count == series.size { return none }
  var best: Change? = none, best_gain = 0
  for change in likely_changes(all, series, found).sorted_by(change => -change.gain) {
    if change.gain <= best_gain { break }
    tried = patterns_between(all, series, made + [change])
    gain = order_count(tried) - count
    if gain > best_gain
        and tried.any(pattern => pattern.last_position() == change.last_before)
        and tried.any(pattern => pattern.first_position() == change.first_after) {
      best = change
      best_gain = gain
    }
  }

  best
}

fn order_count(found: [Pattern]) -> Int { found.sum(pattern => pattern.members.size) }

// Estimates what each change would gain, since searching again for each would take too long.
fn likely_changes(all: [Entry], series: [Size], found: [Pattern]) -> List<Change> {
  proved require is_series(series, all)

  set_aside = found.flat_map(pattern => pattern.members)
  var runs = FollowedRuns { by_guess: Map() }, changes = List<Change>()
  for index in min_orders..series.size {
    last_before = series[index - 1]
    first_after = series[index]
    wait = all[last_before].days_until(all[first_after])
    if wait == 0 { continue }

    after = runs.side_after(all, series[index..], set_aside) else continue
    before = side_before(all, series[..index], found, set_aside) else continue
    gain = before.gain + after.gain
    if gain > 0 and wait >= shortest_wait(before.pace, after.pace) {
      changes.push(Change { last_before, first_after, gain })
    }
  }

  changes
}

// The pace of the run on one side of a change, and how many more orders it may set aside.
type Side { pace: Pace, gain: Int }

// The last run that was followed from each first guess at a pace. From any of its orders it would
// go the same way, so a long run is followed once, and not once for each of them.
type FollowedRuns { by_guess: Map<Pace, Pattern> }

// The run that would begin with the first order of `later`.
fn FollowedRuns.side_after(edit self, all: [Entry], later: [Size], set_aside: [Size]) -> Side? {
  proved require is_series(later, all)

  guess = try pace_of(all, later)
  is_followed = @by_guess.get(guess) is some(known)
    and known.pace == guess
    and has_position(known.members, later[0])
  if not is_followed { @by_guess[guess] = try pattern_from(all, later) }

  run = @by_guess[guess]
  Side { pace: run.pace, gain: surplus(positions_from(run.members, later[0]), set_aside) }
}

// The run that would end with the last order of `earlier`. It can only gain among its last few
// orders, and only if the search missed the run for being short, or cost it that last order.
fn side_before(all: [Entry], earlier: [Size], found: [Pattern], set_aside: [Size]) -> Side? {
  proved require is_series(earlier, all), earlier.size >= min_orders

  last_few = earlier.last_items(pace_sample)
  if short_run_at_end(all, last_few, found) is some(run) {
    return Side { pace: run.pace, gain: surplus(last_few, set_aside) }
  }

  pattern = try last_begun_by(found, earlier[earlier.size - 1])
  has_lost_one = is_last_order_lost(all, earlier, pattern, set_aside)
  Side { pace: pattern.pace, gain: if has_lost_one { surplus(last_few, set_aside) } else { 0 } }
}

// Whether the next run took the last order of `earlier`, or its own run passed over it for one of
// the next's. `pattern` is the last that had begun by then.
fn is_last_order_lost(all: [Entry], earlier: [Size], pattern: Pattern, set_aside: [Size]) -> Bool {
  proved require is_series(earlier, all), earlier.size >= 2

  position = earlier[earlier.size - 1]
  if pattern.first_position() == position { return true }
  not has_position(set_aside, position)
    and next_beat(all, earlier.last_items(2), pattern.pace) is not none
}

// A pattern that ends with `last_few`, and is so short that later orders would count in its pace.
// It doesn't begin in the middle of one of `found`.
fn short_run_at_end(all: [Entry], last_few: [Size], found: [Pattern]) -> Pattern? {
  proved require is_series(last_few, all)

  for index in 0..=last_few.size - min_orders {
    if is_in_middle(last_few[index], found) { continue }
    run = pattern_from(all, last_few[index..]) else continue
    if run.last_position() == last_few[last_few.size - 1] { return run }
  }

  none
}

fn is_in_middle(position: Size, found: [Pattern]) -> Bool {
  last_begun_by(found, position) is some(pattern)
    and pattern.first_position() < position <= pattern.last_position()
}

// The last of the patterns that begins at or before `position`.
fn last_begun_by(found: [Pattern], position: Size) -> read Pattern? {
  found.get(found.partition_point(pattern => pattern.first_position() <= position) - 1)
}

// How many more orders `run` has than are set aside between its first and its last.
fn surplus(run: [Size], set_aside: [Size]) -> Int {
  last_position = run[run.size - 1]
  run.size - positions_from(set_aside, run[0]).partition_point(each => each <= last_position)
}

// These two search by halves, so `positions` have to be in rising order.
fn positions_from(positions: [Size], first: Size) -> [Size] {
  positions[positions.partition_point(each => each < first)..]
}

fn has_position(positions: [Size], position: Size) -> Bool {
  positions_from(positions, position).first() == position
}
