// Why counting steps along a series counts a pattern's extra orders.
part of recurring

// The orders are for one thing, and none for that thing is missing between them.
spec fn is_series(series: [Size], all: [Entry]) -> Bool {
  is_selection(series, all.size)
    and (every member in series { is_same_thing(all[series[0]], all[member]) })
    and every i in 1..series.size {
      every between in series[i - 1] + 1..series[i] {
        not is_same_thing(all[series[0]], all[between])
      }
    }
}

proof fn repeats_are_steps(series: [Size], at: Int, last: Int, all: [Entry]) {
  require is_series(series, all), 0 <= at < series.size
  require last == series[at] or (at + 1 < series.size and series[at] < last < series[at + 1])
  claim repeats(series[0], last, all) == at
  decreases last

  if last > series[at] {
    repeats_are_steps(series, at, last - 1, all)
  } else if at > 0 {
    repeats_are_steps(series, at - 1, last - 1, all)
  }
}

spec fn is_for(entry: Entry, thing: Thing) -> Bool {
  entry.order.project.key == thing.0
    and entry.family == thing.1
    and plain_words(entry) == thing.2
    and not entry.is_covered()
}

// `series` has just the orders before `end` that are for `thing`.
spec fn lists_all(series: [Size], thing: Thing, all: [Entry], end: Int) -> Bool {
  end <= all.size
    and is_selection(series, end)
    and (every member in series { is_for(all[member], thing) })
    and every position in 0..end {
      if is_for(all[position], thing) { series.has(position) }
    }
}

proof fn all_orders_make_a_series(thing: Thing, series: [Size], all: [Entry]) {
  require lists_all(series, thing, all, all.size)
  claim is_series(series, all)

  prove every j in 0..series.size {
    every i in 0..j { series[i] < series[j] }
  }
}
