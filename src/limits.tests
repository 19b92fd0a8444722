import ./samples { day, limit }

test "a limit covers its first and last days, and nobody else" {
  limits = Limits([limit("Ann", 5000, 10, 20)])
  expect limits.amount("ann", day(each(10, 20))) == 5000
  expect limits.amount("ann", day(each(9, 21))) == 0
  expect limits.amount("bob", day(15)) == 0
}

test "the limit that started last applies, whatever its size or its place in the table" {
  limits = Limits([limit("Ann", 100, 30), limit("ANN", 9000, 10, 12), limit("Ann", 5000)])
  expect [9, 10, 13, 30, 99_999].map(number => limits.amount("ann", day(number)))
    == [5000, 9000, 5000, 100, 100]
}
