type Cents = Int where it >= 0

test "any amount is shown to the cent" (cents: Cents) {
  expect money(Money.units(cents)) == "{(cents / 100).with_commas()}.{(cents % 100).zero_pad(2)}"
}
