// Why an order's cover stays right as more orders are entered, and when they're sorted.
part of entries

proof fn covers_stay_right(all: [Entry], next: Entry, standings: [Standing]) {
  require every entry in all { has_right_cover(entry, all, standings) }
  require every entry in all { is_no_later(entry.order, next.order) }
  claim every entry in all { has_right_cover(entry, all + [next], standings) }
  claim every at: Int {
    covered_cents_so_far(next.order, at, all + [next]) >= covered_cents(at, all)
  }
}

proof fn covers_survive_sorting(all: [Entry], sorted: [Entry], standings: [Standing]) {
  require is_permutation(all, sorted)
  require every entry in all { has_right_cover(entry, all, standings) }
  claim every entry in sorted { has_right_cover(entry, sorted, standings) }
  claim every at: Int { covered_cents(at, sorted) == covered_cents(at, all) }
}
