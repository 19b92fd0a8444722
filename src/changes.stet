// Finds where a standing order changes its pace. Left to itself, the search judges a short run's
// pace by the orders after it, and lets a run go on into a faster one that keeps its beat.
part of recurring

// Cuts the series wherever one pattern can end and another begin, if that sets more orders aside.
// `series` is all the orders for one thing that no contract covers.
fn patterns_in(all: [Entry], series: [Size]) -> List<Pattern> {
  proved require is_series(series, all)
  claim every pattern in result { is_pattern(pattern.members, pattern.pace.days, all) }

  var cuts = List<Size>(), found = patterns_between(all, series, [])
  while best_cut(all, series, cuts, found) is some(cut) {
    cuts = (cuts + [cut]).sorted()
    found = patterns_between(all, series, cuts)
  }

  found
}

// The next cut that would set the most orders aside, if any would add to those of `found`. One
// that's only near a change may add some too, but would leave no room for the right one.
fn best_cut(all: [Entry], series: [Size], cuts: [Size], found: [Pattern]) -> Size? {
  proved require is_series(series, all)

  count = order_count(found)
  if count == 0 or count == series.size { return none }
  var best: Size? = none, best_gain = 0
  for change in likely_changes(all, series, found).sorted_by(change => -change.gain) {
    if change.gain <= best_gain { break }
    tried = patterns_between(all, series, (cuts + [change.cut]).sorted())
    gain = order_count(tried) - count
    if gain > best_gain
        and tried.any(pattern => pattern.last() == series[change.cut - 1])
        and tried.any(pattern => pattern.members[0] == series[change.cut]) {
      best = change.cut
      best_gain = gain
    }
  }

  best
}

fn order_count(found: [Pattern]) -> Int { found.sum(pattern => pattern.members.size) }

// A run begins at the index `cut`. It and the run before it may set `gain` more orders aside.
type Change { cut: Size, gain: Int }

// Estimates what each cut would gain, since searching again for each would take too long.
fn likely_changes(all: [Entry], series: [Size], found: [Pattern]) -> List<Change> {
  proved require is_series(series, all)

  taken = found.flat_map(pattern => pattern.members)

  // The last run that was followed at each pace. From any of its orders, it would go the same way.
  var runs = Map<Pace, Pattern>(), changes = List<Change>()
  for cut in min_orders..series.size {
    last = series[cut - 1]
    next = series[cut]
    wait = all[last].days_until(all[next])
    if wait == 0 { continue }

    guess = pace_of(all, series[cut..]) else continue
    is_followed =
      runs.get(guess) is some(run) and run.pace == guess and count_in(run.members, next, next) == 1
    if not is_followed { runs[guess] = pattern_from(all, series[cut..]) else continue }

    after = runs[guess]

    short_run = short_run_at_end(all, series[..cut], found)
    before = short_run else last_begun(found, next) else continue
    if wait < shortest_wait(before, after) { continue }

    // The run before could gain any of its last few orders if it's short, if the next run took its
    // last order, or if it passed over that order for one of the next run's.
    could_gain = short_run is not none
      or before.members[0] == last
      or (count_in(taken, last, last) == 0
        and next_beat(all, series[cut - 2..cut], before.pace) is not none)
    var gain = surplus(after.members, next, taken)
    if could_gain {
      gain += surplus(series[..cut], series[max(0, cut - pace_sample)], taken)
    }

    if gain > 0 { changes.push(Change { cut, gain }) }
  }

  changes
}

// How many more orders `run` has than `taken` does, from the position `first` to the run's end.
fn surplus(run: [Size], first: Size, taken: [Size]) -> Int {
  last = run[run.size - 1]
  count_in(run, first, last) - count_in(taken, first, last)
}

// How many of the positions, which are in rising order, are from `first` to `last`.
fn count_in(positions: [Size], first: Size, last: Size) -> Int {
  positions.partition_point(each => each <= last) - positions.partition_point(each => each < first)
}

// The last of the patterns that begins before `position`.
fn last_begun(found: [Pattern], position: Size) -> read Pattern? {
  found.get(found.partition_point(pattern => pattern.members[0] < position) - 1)
}

// A pattern that ends with `series`, and is so short that later orders would count in its pace. It
// doesn't begin in the middle of one of `found`.
fn short_run_at_end(all: [Entry], series: [Size], found: [Pattern]) -> Pattern? {
  proved require is_series(series, all)

  for start in max(0, series.size - pace_sample)..=series.size - min_orders {
    if last_begun(found, series[start]) is some(other) and series[start] <= other.last() {
      continue
    }

    run = pattern_from(all, series[start..]) else continue
    if run.last() == series[series.size - 1] { return run }
  }

  none
}
