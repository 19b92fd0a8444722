import random

// The cells of the columns a and b, row by row.
fn read(text: Str) -> List<(Text, Text)> {
  var found = List<(Text, Text)>()
  each_row(text, ["a", "b"], row => found.push((row.text("a"), row.text("b"))))
  found
}

test "other columns and blank rows never change what's read" (seed: Int) {
  var rng = random.new(seed)
  var names: List<Text> = ["a", "b"]
  for _ in 0..rng.below(5) {
    names.push(["", "note", "Note", " note", "ab"][rng.below(5)])
  }

  rng.shuffle(edit names)

  var text = ",,\n".repeat(rng.below(2)) + names.join(",") + "\n"
  var expected = List<(Text, Text)>()
  for number in 0..rng.below(8) {
    if rng.below(2) == 0 {
      text.add(
        List.filled_by(rng.below(9), _ => ["", " ", "\u{a0}"][rng.below(3)]).join(",") + "\n"
      )
    } else {
      text.add(names.map(name => "{name}{number}").join(",") + "\n")
      expected.push(("a{number}", "b{number}"))
    }
  }

  expect read(text) == expected
}

test "a column that's used can't come twice" {
  expect read("a,b,{each("a", " B")}\n1,2,3\n") fails BadRow { line: 1, .. }
}
