fn similarity(a: Str, b: Str) -> Int { Wording(a).similarity(Wording(b)) }

test "case, accents, plurals, punctuation and word order don't matter" {
  expect similarity("Café chairs", "CHAIR (cafe)") == 100
  expect similarity("Boxes, batteries, glasses, licences", "box battery glass licence") == 100
  expect similarity("Стулья\u{a0}офисные", "офисные стулья") == 100
}

test "numbering the pieces or naming the month doesn't disguise a purchase" {
  expect similarity("Laptops, part 1 of 3", "12 laptops - final batch B") == 100
  expect similarity("Cleaning for January 2026", "Cleaning Feb") == 100
}

test "the score is the share of words in common" {
  expect similarity("Laptops", "Laptop docks") == 66
  expect similarity("Office chairs", "Office desks") == 50
  expect similarity("Chairs", "Catering") == 0
}

test "blank descriptions match only each other" {
  expect similarity("", "Phase 2") == 100
  expect similarity("", "Chairs") == 0
}

test "the score is the same both ways, and full for a description and itself" (a: Text, b: Text) {
  expect similarity(a, b) == similarity(b, a)
  expect similarity(a, a) == 100
}
