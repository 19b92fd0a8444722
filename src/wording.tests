import random
import unicode

fn similarity(a: Str, b: Str) -> Int { Wording(a).similarity(Wording(b)) }

test "case, accents, plurals, punctuation and word order don't matter" {
  expect similarity("Café chairs", "CHAIR (cafe)") == 100
  expect similarity("Boxes, batteries, glasses, licences", "box battery glass licence") == 100
  expect similarity("Стулья\u{a0}офисные", "офисные стулья") == 100
}

// How a school grammar forms a plural.
fn plural(noun: Str) -> Text {
  if ["s", "x", "z", "ch", "sh"].any(ending => noun.ends_with(ending)) { return "{noun}es" }
  if noun.strip_suffix("y") is some(root) and not "aeiou".has(root[root.size - 1]) {
    return "{root}ies"
  }

  "{noun}s"
}

// These letters make every kind of ending, and no filler begins with a k.
test "any noun is the same word as its regular plural" {
  letters = ["a", "c", "e", "h", "i", "o", "s", "u", "x", "y", "z"]
  var rng = random.new(2027)
  for _ in 0..20_000 {
    noun = "k" + List.filled_by(1 + rng.below(5), _ => letters[rng.below(letters.size)]).join("")
    expect (noun, Wording(noun).stems.size, similarity(noun, plural(noun))) == (noun, 1, 100)
  }
}

// A Chinese or Japanese character is often a whole word.
test "a single letter or a number is ignored in any script, but a wide character isn't" {
  for code in 0..0x1_0000 {
    c = Char.of(u32(code)) else continue
    if unicode.nfkc("{c}") != "{c}" { continue }
    if unicode.is_digit(c) { expect Wording("{c}{c}").stems == [] }
    if unicode.is_letter(c)
        and unicode.fold_full("{c}").char_count() == 1
        and unicode.script(c) is :greek | :cyrillic | :hebrew | :arabic {
      expect Wording("{c}").stems == []
    }
  }

  expect similarity("机", "紙") == 0
}

test "numbering the pieces or naming the month doesn't disguise a purchase" {
  expect similarity("Laptops, part 1 of 3", "12 laptops - final batch B") == 100
  expect similarity("Cleaning for January 2026", "Cleaning Feb") == 100
}

test "a word isn't taken for filler because it has the same stem" {
  expect similarity(each("Nose", "Mare", "Ore"), "Parts 2 and 3, final batches") == 0
}

test "the score is the share of words in common" {
  expect similarity("Laptops", "Laptop docks") == 66
  expect similarity("Office chairs", "Office desks") == 50
  expect similarity("Chairs", "Catering") == 0
}

test "blank descriptions match only each other" {
  expect similarity("", "Phase 2") == 100
  expect similarity("", "Chairs") == 0
}

test "the score is the same both ways, and full for a description and itself" (a: Text, b: Text) {
  expect similarity(a, b) == similarity(b, a)
  expect similarity(a, a) == 100
}

// These spell a number from its parts, as a school grammar does.
fn in_words(number: Int) -> Text {
  for (size, name) in [(1_000_000, "million"), (1000, "thousand"), (100, "hundred")] {
    if number < size { continue }
    rest = if number % size == 0 { "" } else { " and {in_words(number % size)}" }
    return "{in_words(number / size)} {name}{rest}"
  }

  small = "zero one two three four five six seven eight nine ten eleven twelve".words().list()
  if number <= 12 { return small[number] }
  if number < 20 {
    return "{["thir", "four", "fif", "six", "seven", "eigh", "nine"][number - 13]}teen"
  }

  tens = ["twen", "thir", "for", "fif", "six", "seven", "eigh", "nine"][number / 10 - 2]
  if number % 10 == 0 { "{tens}ty" } else { "{tens}ty-{small[number % 10]}" }
}

fn as_ordinal(words: Str) -> Text {
  endings = [
    ("one", "first"),
    ("two", "second"),
    ("three", "third"),
    ("ve", "fth"),
    ("eight", "eighth"),
    ("nine", "ninth"),
    ("y", "ieth"),
  ]
  for (ending, changed) in endings {
    if words.strip_suffix(ending) is some(root) { return "{root}{changed}" }
  }

  "{words}th"
}

fn in_roman(number: Int) -> Text {
  units = ["", "I", "II", "III", "IV", "V", "VI", "VII", "VIII", "IX"]
  "X".repeat(number / 10) + units[number % 10]
}

test "a number counts for nothing in a description, whatever its form" {
  var rng = random.new(2027)
  for number in List.filled_by(1500, n => if n <= 1000 {
    n
  } else {
    rng.below(1000) * 10.pow(n % 7)
  }) {
    words = in_words(number)
    ordinal = as_ordinal(words)
    var forms: List<Text> = [
      number.with_commas(),
      words,
      ordinal,
      "{number}{ordinal.last_bytes(2)}",
    ]
    if 1 <= number <= 39 { forms.push(in_roman(number)) }
    for form in forms + forms.map(form => form.upper_ascii()) {
      expect (form, Wording("{form} pumps, no. {form}")) == (form, Wording("Pumps"))
    }
  }
}

test "a word that's only like a number still counts" {
  word =
    each("XL", "XXL", "XXXX", "IIII", "CD", "Mix", "Vis", "Tent", "Tennis", "th", "5kg", "A4th")
  expect Wording(word).stems.size == 1
}

test "a number's plural is a word, apart from the first few" {
  expect Wording("ones twos threes firsts seconds thirds 1sts 2nds 3rds 4ths").stems == []
  expect Wording(each("zeros", "fours", "tens", "fourths", "5ths", "12s")).stems.size == 1
}
