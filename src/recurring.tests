import time
import ./authority { Powers }
import ./limits { Limits }
import ./records { Order }
import ./samples { day, order, relation }
import ./suppliers { Suppliers }

fn orders_on(days: [Int]) -> List<Order> { days.map(number => order("{number}", number, 4000)) }

fn beats(count: Size, gap: Int, from: Int = 0) -> List<Int> {
  List.filled_by(count, index => from + index * gap)
}

// The days of each pattern's orders.
fn found(orders: [Order]) -> List<List<Int>> {
  powers = Powers { limits: Limits([]), delegations: [] }
  all = entries.prepare(orders, [], powers, Suppliers([relation("Acme", "Apex")]))
  patterns(all)
    .map(pattern => pattern.members.map(at => time.days_between(day(0), all[at].order.date)))
}

test "steady orders are a pattern at any pace" {
  days = beats(60, each(1, 2, 3, 7, 10, 14, 30, 91))
  expect found(orders_on(days)) == [days]
}

test "working days, calendar months and a little lateness are steady enough" {
  working_days = beats(70, 1).filter(number => number % 7 < 5)
  expect found(orders_on(working_days)) == [working_days]
  expect found(orders_on([0, 31, 59, 90])) == [[0, 31, 59, 90]]
  wobbly = [0, 7, 16, 21, 28, 36, 42, 49, 56]
  expect found(orders_on(wobbly)) == [wobbly]
}

test "a pattern takes four orders and eight weeks to establish" {
  expect found(orders_on(beats(3, 30))) == []
  expect found(orders_on(beats(56, 1))) == []
  expect found(orders_on(beats(57, 1))) == [beats(57, 1)]
}

test "a pattern survives a holiday, but not a long stop" {
  holiday = beats(5, 7) + beats(5, 7, from: 49)
  expect found(orders_on(holiday)) == [holiday]
  expect found(orders_on(beats(5, 7) + beats(5, 7, from: 56))) == []
}

test "extra orders stay out of the pattern, wherever they fall" {
  first = each(2, 30, 79, 90)
  expect found(orders_on(beats(12, 7) + [first, first + 1])) == [beats(12, 7)]
}

test "an amount may change by a fifth from one order to the next" {
  start = orders_on([0, 30, 60])
  expect found(start + [order("x", 90, each(3200.00, 4800.00))]).size == 1
  expect found(start + [order("x", 90, each(3199.99, 4800.01))]) == []
}

test "a pattern is for one thing, on one project, from one family" {
  start = orders_on([0, 30, 60])
  expect found(start + [order("x", 90, 4000, "Cy", "Laptops ref AB12", "Apex")]).size == 1
  expect found(start + [order("x", 90, 4000, description: "Laptop docks")]) == []
  expect found(start + [order("x", 90, 4000, project: "Zoo")]) == []
  expect found(start + [order("x", 90, 4000, supplier: "Bolt")]) == []
}

test "a split that's repeated every month is no pattern" {
  lag = each(0..4)
  supplier = each("Acme", "Apex")
  twins =
    beats(12, 30, from: lag).map(number => order("twin {number}", number, 4000, supplier: supplier))
  expect found(orders_on(beats(12, 30)) + twins) == []
}

test "orders on the 1st and the 15th are a pattern in any three months" {
  month = each(1..=10)
  days = beats(365, 1).filter(number => {
    date = day(number)
    month <= date.month < month + 3 and date.day is 1 | 15
  })

  expect found(orders_on(days)) == [days]
}

test "a pattern needs three orders for each stretch between missed ones" {
  expect found(orders_on([0, 14, 28, 56, 70])) == []
  expect found(orders_on([0, 14, 28, 56, 70, 84])) == [[0, 14, 28, 56, 70, 84]]
  expect found(orders_on([0, 20, 49, 69])) == [[0, 20, 49, 69]]
  expect found(orders_on([0, 20, 50, 70])) == []
}

test "a change of pace starts a new pattern" {
  expect found(orders_on(beats(12, 7) + beats(6, 30, from: 107)))
    == [beats(12, 7), beats(6, 30, from: 107)]
}

test "a pattern doesn't run on into a faster one that keeps its beat" {
  (slow, fast) = each(
    (beats(13, 14), beats(26, 7, from: 182)),
    (beats(12, 30), beats(26, 14, from: 360)),
    (beats(52, 7), beats(26, 7, from: 364).flat_map(monday => [monday, monday + 3])),
  )
  patterns = found(orders_on(slow + fast))
  expect patterns.size == 2 and patterns.flatten() == slow + fast
}

test "an extra order doesn't divide a pattern, unless it's on time for the runs on both sides" {
  expect found(orders_on(beats(30, 7) + [each(98..105)])) == [beats(30, 7)]
  expect found(orders_on(beats(60, 3) + [91])) == [beats(31, 3), [91] + beats(29, 3, from: 93)]
}

test "a run keeps its last order if it needs it, though the next run could begin there" {
  monthly = [0, 36, 61, 97, 131, 161, 196, 225, 249, 275]
  weekly = beats(12, 7, from: 280)
  expect found(orders_on(monthly + [44] + weekly)) == [monthly, weekly]
}

test "the next pattern may start as soon as an order would be on time at the faster pace" {
  weekly = beats(10, 7, from: 95).map(number => order("{number}", number, 100))
  expect found(orders_on(beats(7, 30, from: -90)) + weekly)
    == [beats(7, 30, from: -90), beats(10, 7, from: 95)]
  expect found(orders_on(beats(7, 30, from: -89)) + weekly)
    == [beats(7, 30, from: -89), beats(9, 7, from: 102)]
}

test "of two orders that are on time for one beat, the one nearer the pace is the pattern's" {
  expect found(orders_on(beats(30, 2) + [21])) == [beats(30, 2)]
}

test "two patterns for like things may run side by side" {
  docks = beats(4, 30).map(number => order("d{number}", number, 4000, description: "Laptop docks"))
  expect found(orders_on(beats(4, 30)) + docks) == [beats(4, 30), beats(4, 30)]
}

test "an order is on time up to the edge of its leeway, and no further" {
  (pace, leeway) = each((7, 2), (30, 6), (91, 18))
  start = beats(9, pace)
  for sign in [-1, 1] {
    edge = start + [9 * pace + sign * leeway]
    expect found(orders_on(edge)) == [edge]
    expect found(orders_on(start + [9 * pace + sign * (leeway + 1)])) == [start]
  }
}

test "a pause may last three beats and the leeway, and no longer" {
  longest = beats(5, 7) + beats(5, 7, from: 28 + 23)
  expect found(orders_on(longest)) == [longest]
  expect found(orders_on(beats(5, 7) + beats(5, 7, from: 28 + 24))) == []
}

test "a pattern may have one extra order for every three of its own" {
  extras = [275, 280, 305, 310]
  expect found(orders_on(beats(12, 30) + extras)) == [beats(12, 30)]
  expect found(orders_on(beats(12, 30) + extras + [315])) == [beats(11, 30)]
}

test "a short pattern goes unrecognized if extra orders hide its pace" {
  expect found(orders_on(beats(6, 30) + [100, 130])) == []
}
