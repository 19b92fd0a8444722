import ./samples { day, delegation, limit }

fn office(take delegations: List<Delegation>) -> Powers {
  Powers {
    limits: Limits([limit("Ann", 5000), limit("Bea", 20_000), limit("Bea", 8000, from: 50)]),
    delegations,
  }
}

fn Powers.amount(self, person: Str, number: Int = 10) -> Money {
  @authority(person, day(number)).amount
}

test "a delegation holds from its first day to its last, up to its cap" {
  powers = office([delegation("Bea", "Ann", 15_000, 10, 20)])
  expect [9, 10, 20, 21].map(number => powers.amount("ann", number)) == [5000, 15_000, 15_000, 5000]
  expect powers.amount("bea") == 20_000
}

test "a delegation gives no more than its giver had that day" {
  powers = office([delegation("Bea", "Ann", each<Money?>(50_000, none))])
  expect powers.amount("ann", 49) == 20_000 and powers.amount("ann", 50) == 8000
}

test "delegations neither add up nor lower a limit" {
  expect office([delegation("Bea", "Ann", 6000), delegation("Bea", "Ann", 7000)]).amount("ann")
    == 7000
  expect office([delegation("Ann", "Bea", none)]).amount("bea") == 20_000
}

test "a chain is as strong as its weakest link, and ends with it" {
  first = delegation("Bea", "Ann", 9000, until: 10)
  second = delegation("Ann", "Cy", 12_000)
  powers = office([second, first])
  expect powers.authority("cy", day(10)) == Authority { amount: 9000, chain: [first, second] }
  expect powers.authority("cy", day(11)) == Authority { amount: 5000, chain: [second] }
}

test "a circle of delegations makes no authority" {
  powers = office([
    delegation("Ann", "Cy", 99_000),
    delegation("Cy", "Ann", 99_000),
    delegation("Di", "Di", 99_000),
  ])
  expect ["ann", "cy", "di"].map(person => powers.amount(person)) == [5000, 5000, 0]
}
